// What the page's tests share: ways to fill in the form, and to read the plan back.
import test_tabs { BrowserTab, css, open_tab }

// Each change is a field's label, and the text to type in it.
pub fn type_all(tab: BrowserTab, changes: [(Str, Str)]) {
  for (label, text) in changes { tab.type(label, text) }
}

// The example with some entries changed.
pub fn open_with(changes: [(Str, Str)]) -> BrowserTab {
  tab = open_tab("/")
  type_all(tab, changes)
  tab
}

// The same, starting on Monday 3 May 2027 unless one of the changes says not.
pub fn open_started(changes: [(Str, Str)]) -> BrowserTab {
  open_with([("Start date", "2027-05-03")] + changes)
}

// The headline, and the sentences under it.
pub fn summary(tab: BrowserTab) -> List<Text> { tab.texts(css(".summary > *")) }

pub fn warnings(tab: BrowserTab) -> List<Text> { tab.texts(css(".answer .alert")) }

pub fn copied_plan(tab: BrowserTab) -> Text {
  tab.click("Copy plan")
  tab.copied() else panic("nothing was copied")
}

pub fn copied_lines(tab: BrowserTab) -> List<Text> {
  copied_plan(tab).lines().map(line => "{line}")
}

// One property of an element's own style, such as where a drawing has placed it.
pub fn style_of(tab: BrowserTab, selector: Str, property: Str) -> Text {
  style = tab.attribute(css(selector), "style") else panic("it has no style")
  for declaration in style.split(';') {
    if declaration.trim().strip_prefix("{property}:") is some(value) { return value.trim() }
  }

  panic("its style doesn't have that property")
}

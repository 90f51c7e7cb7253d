import test_tabs { BrowserTab, css }

// One property of an element's own style, such as where a drawing has placed it.
pub fn style_of(tab: BrowserTab, selector: Str, property: Str) -> Text {
  style = tab.attribute(css(selector), "style") else panic("it has no style")
  for declaration in style.split(';') {
    if declaration.trim().strip_prefix("{property}:") is some(value) { return value.trim() }
  }

  panic("its style doesn't have that property")
}

import test_tabs { css, open_tab, wait }

with test_tabs

test "on a phone, the page fits and a button leads from the form to the plan" {
  tab = open_tab("/")
  tab.resize(340, 700)
  tab.type("Deepest safe drain", "1.8")
  expect tab.texts(css(".jump > *")) == ["Drain and refill 43 times", "A target is missed ↓"]
  tab.type("Deepest safe drain", "2")
  expect tab.texts(css(".jump > *")) == ["Drain and refill 50 times", "See the plan ↓"]
  expect not tab.overflows_horizontally(css("html"))
  tab.click(css(".jump"))
  wait(1s)
  expect tab.is_focused(css("#plan")) and 0.0 <= tab.bounding_box(css(".summary")).y < 200.0
}

import test_tabs { css, open_tab }

test "a bare floor gets a warning, going by the drains and not by the limit" with test_tabs {
  tab = open_tab("/")
  tab.type("Deepest safe drain", "41.5")
  expect tab.count(css(".alert.warning")) == 0
  tab.type("Deepest safe drain", "42")
  expect tab.has_text(css(".alert.warning"), "Lowering the water 42 in uncovers the shallow floor.")
  tab.click("Equal drains")
  expect tab.count(css(".alert.warning")) == 0
}

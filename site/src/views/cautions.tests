import test_tabs { css, open_tab }
import ./page_helpers { copied_plan, open_started }

test "a bare floor gets a warning, going by the drains and not by the limit" with test_tabs {
  tab = open_tab("/")
  tab.type("Deepest safe drain", "41.5")
  expect tab.count(css(".alert.warning")) == 0
  tab.type("Deepest safe drain", "42")
  expect tab.has_text(css(".alert.warning"), "Lowering the water 42 in uncovers the shallow floor.")
  tab.click("Equal drains")
  expect tab.count(css(".alert.warning")) == 0
}

test "an L's warning says which floors are uncovered, on the page and in the copy" with test_tabs {
  set_time_limit(120s)
  tab = open_tab("/")
  tab.click("L-shape")
  for (wing, limit, floors) in [
    ("1.5", "24", "the wing's floor"),
    ("2", "24", "the wing's floor"),
    ("8", "42", "the shallow floor"),
    ("1.5", "42", "both the shallow floor and the wing's floor"),
    ("", "42", "both the shallow floor and the wing's floor"),
  ] {
    tab.type("Wing depth", wing)
    tab.type("Deepest safe drain", limit)
    warning = "Lowering the water {limit} in uncovers {floors}."
    expect tab.has_text(css(".alert.warning"), warning) and copied_plan(tab).contains(warning)
  }

  tab.type("Wing depth", "2")
  tab.type("Deepest safe drain", "23.5")
  expect tab.count(css(".alert.warning")) == 0
}

test "the advice on mixing is the same whatever the mixing time" with test_tabs {
  tab = open_started([("Mixing time", each("0", "48"))])
  expect tab.texts(css("li")).filter(advice => advice.starts_with("Mix")) == [
    "Mix, and then test again. Circulate after each refill until the water has mixed, which usually takes a day. Enter the new calcium, stabilizer and salt readings here to plan the rest, and move the start date to the next full day of pumping.",
  ]
}

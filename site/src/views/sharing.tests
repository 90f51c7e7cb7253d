import test_tabs { css, open_tab }

with test_tabs

test "a printout has the plan, and no controls" {
  tab = open_tab("/")
  controls = ["Length", "Print", "Play", "Equal drains"]
  expect controls.all(control => tab.is_visible(control))
  tab.set_printing(true)
  expect not controls.any(control => tab.is_visible(control))
  expect tab.is_visible(css(".scene")) and tab.is_visible("Drain by drain")
}

test "a printout has the timetable, and no offer of one" {
  tab = open_tab("/")
  expect tab.is_visible(css("#timetable-offer"))
  tab.set_printing(true)
  expect not tab.is_visible(css("#timetable-offer"))
  tab.set_printing(false)
  tab.type("Start date", "2027-05-03")
  expect tab.is_visible("See each step ↓")
  tab.set_printing(true)
  expect tab.is_visible("The pool reopens Mon 17 May 2027 at 8:00")
  expect tab.is_visible("Add 1,464 lb of salt as it starts")
    and not tab.is_visible("See each step ↓")
}

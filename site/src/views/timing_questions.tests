import test_tabs { BrowserTab, css, open_tab }
import ./page_helpers { open_with }

with test_tabs

const changes: [(Str, Str)] = [
  ("Start date", "2027-05-03"),
  ("Reopen by", "2027-05-28"),
  ("Pump flow", "35"),
  ("Mixing time", "12"),
  ("Work starts", "07:30"),
  ("Work ends", "15:00"),
]

const hose = "The hose may run unattended"

fn entries_shown(tab: BrowserTab) -> Text {
  typed = changes.map(((label, _)) => tab.value(label))
  days = weekday_names.filter(name => tab.is_checked(name)).map(name => "{name[..2]}")
  "{typed.join("|")}|{days.join("")}|{tab.is_checked(hose)}"
}

const example = "||50|24|08:00|17:00|MoTuWeThFr|true"

test "the section starts with the example's entries" {
  expect entries_shown(open_tab("/")) == example
}

test "every entry is saved, reset and undone" {
  tab = open_with(changes)
  for label in ["Monday", "Sunday", hose] { tab.click(label) }
  mine = "2027-05-03|2027-05-28|35|12|07:30|15:00|TuWeThFrSu|false"
  tab.reload()
  expect entries_shown(tab) == mine
  tab.click("Reset")
  expect entries_shown(tab) == example and tab.is_disabled("Reset")
  tab.click("Undo")
  expect entries_shown(tab) == mine
}

test "any one entry enables Reset" {
  tab = open_tab("/")
  for (label, text) in changes {
    before = tab.value(label)
    tab.type(label, text)
    expect not tab.is_disabled("Reset")
    tab.type(label, before)
    expect tab.is_disabled("Reset")
  }

  tab.click(each("Saturday", hose))
  expect not tab.is_disabled("Reset")
}

test "Undo keeps what has been entered since the reset" {
  tab = open_with(changes)
  tab.click("Saturday")
  tab.click("Reset")
  tab.type("Mixing time", "6")
  tab.click("Monday")
  tab.click("Undo")
  expect entries_shown(tab) == "2027-05-03|2027-05-28|35|6|07:30|15:00|TuWeThFrSa|true"
}

test "the pump's flow is converted like the refill's" {
  tab = open_tab("/")
  tab.type("Refill flow", "50")
  tab.click("Meters, liters")
  expect tab.value("Pump flow") == "189.27" and tab.value("Refill flow") == "189.27"
  tab.click("Feet, gallons")
  expect tab.value("Pump flow") == "50"
  tab.click("Meters, liters")
  tab.type("Pump flow", "100")
  tab.click("Feet, gallons")
  expect tab.value("Pump flow") == "26.417" and tab.value("Mixing time") == "24"
}

test "a bad entry is marked, but only while there's a start date" {
  tab = open_tab("/")
  tab.type("Pump flow", "abc")
  for name in weekday_names[..5] { tab.click(name) }
  expect tab.count(css("small.danger")) == 0
  tab.type("Start date", "2027-05-03")
  expect tab.texts(css("small.danger")) == ["Enter a number.", "Choose at least one."]
  expect tab.attribute("Pump flow", "aria-invalid") == "true"
}

test "a date that doesn't exist counts as blank, with a notice that names it" {
  tab = open_tab("/")
  tab.focus("Reopen by")
  for key in ["0", "6", "3", "1", "2", "0", "2", "7"] { tab.press(key) }
  tab.focus("Pump flow")
  expect tab.value("Reopen by") == "" and tab.screen().contains("Reopen by: ")
}

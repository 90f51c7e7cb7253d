import test_tabs { BrowserTab, css, open_tab }
import ./page_helpers { copied_plan, open_started, type_all }

with test_tabs

const hose = "The hose may run unattended"
const usual_drains = "Lower the water 24 in for drains 1–3, and 11 in for drain 4."

fn heading(tab: BrowserTab) -> Text { tab.texts(css("#reopening h3")).join("") }

// The days closed, the longest time below full, and any latest start.
fn figures(tab: BrowserTab) -> List<Text> { tab.texts(css("#reopening dt + dd")) }

test "with no start date, one line offers a timetable and leads to the field" {
  tab = open_tab("/")
  expect tab.count(css("#reopening")) == 0
  expect tab.texts(css("#timetable-offer"))
    == ["Enter a start date for a timetable, and the day that the pool reopens."]
  tab.click("Enter a start date")
  expect tab.is_focused("Start date")
}

test "the example takes 15 days, from the Monday or the Saturday before" {
  tab = open_started([("Start date", each("2027-05-03", "2027-05-01"))])
  expect heading(tab) == "The pool reopens Mon 17 May 2027 at 8:00"
  expect tab.texts(css("#reopening dl > div > *")) == [
    "Closed for",
    "15 days",
    "from Mon 3 May 2027",
    "Longest below full",
    "46 h 26 min",
    "while groundwater can lift the pool",
  ]
  expect tab.count(css("#timetable-offer")) == 0 and tab.count(css("#reopening p")) == 0
}

test "working all seven days takes 11" {
  tab = open_started([])
  for day in ["Saturday", "Sunday"] { tab.click(day) }
  expect heading(tab) == "The pool reopens Thu 13 May 2027 at 8:00" and figures(tab)[0] == "11 days"
}

test "a hose that has to be watched takes 23 days" {
  tab = open_started([])
  tab.click(hose)
  expect heading(tab) == "The pool reopens Tue 25 May 2027 at 8:43"
  expect figures(tab) == ["23 days", "139 h 26 min"]
}

test "the latest start is the same whether or not the pool reopens in time" {
  tab = open_started([("Reopen by", "2027-05-28")])
  expect tab.texts(css("#reopening .success")) == ["It reopens in time for Fri 28 May 2027."]
  expect figures(tab)[2] == "Fri 14 May 2027" and tab.count(css(".alert")) == 0
  tab.type("Start date", "2027-05-14")
  expect heading(tab).contains("Thu 27 May") and tab.count(css(".alert")) == 0

  tab.type("Start date", "2027-05-17")
  expect heading(tab) == "The pool reopens Mon 31 May 2027 at 8:00"
  expect tab.texts(css("#reopening .alert.warning")) == ["It won't reopen by Fri 28 May 2027."]
  expect figures(tab)[2] == "Fri 14 May 2027" and tab.count(css("#reopening .success")) == 0
  tab.click(hose)
  expect figures(tab)[2] == "Thu 6 May 2027"
}

test "a minute less of work each day costs a day" {
  tab = open_started([("Work ends", "16:58")])
  expect heading(tab) == "The pool reopens Tue 18 May 2027 at 8:00" and figures(tab)[0] == "16 days"
}

test "a leap day is counted" {
  tab = open_started([
    ("Calcium in the pool", "420"),
    ("Stabilizer in the pool", "50"),
    ("Start date", "2028-02-28"),
  ])
  expect tab.texts(css(".instruction")) == ["Lower the water 19.5 in."]
  expect heading(tab) == "The pool reopens Wed 1 Mar 2028 at 9:33" and figures(tab)[0] == "3 days"
}

test "the reopening says that a target is missed" {
  tab = open_started([("Calcium in tap water", "400")])
  expect tab.texts(css(".instruction"))
    == ["Lower the water 24 in for drains 1–2, and 16 in for drain 3."]
  expect heading(tab)
    == "The pool reopens Wed 12 May 2027 at 8:00, but calcium is still over its target"
  tab.type("Calcium in the pool", "340")
  expect heading(tab).ends_with(", but calcium is then over its target")
}

test "with no drains there's no timetable, no offer and no reason" {
  (calcium, headline) = each(("300", "No drain is needed"), ("950", "Partial drains won't do it"))
  tab = open_started([
    ("Calcium in the pool", calcium),
    ("Calcium in tap water", "400"),
    ("Stabilizer in the pool", "40"),
  ])
  for (label, text) in [("Pump flow", "50"), ("Pump flow", "abc"), ("Start date", "")] {
    tab.type(label, text)
    expect tab.texts(css(".summary h2")) == [headline]
    expect tab.count(css("#reopening, #timetable-offer")) == 0
  }
}

test "a bad entry's reason replaces the timetable alone, until the start date is cleared" {
  tab = open_started([])
  (label, reason) = each(
    ("Pump flow", "Enter a number."),
    ("Work ends", "Enter a time after work starts."),
    ("Working days", "Choose at least one."),
  )
  match label {
    "Pump flow" => tab.type(label, "abc")
    "Work ends" => tab.type(label, "08:00")
    else => for day in ["Monday", "Tuesday", "Wednesday", "Thursday", "Friday"] { tab.click(day) }
  }

  expect tab.texts(css("#reopening li")) == ["{label}: {reason}"] and figures(tab) == []
  expect tab.texts(css(".instruction")) == [usual_drains]
  expect tab.texts(css("#total-time dt + dd")) == ["77 h 37 min"]
  tab.click("{label}:")
  expect tab.is_focused(
    css("#pump_flow[aria-invalid=true], #work_ends[aria-invalid=true], fieldset:has(.danger)")
  )
  tab.type("Start date", "")
  expect tab.count(css("#reopening, small.danger")) == 0 and tab.is_visible("Enter a start date")
}

test "several bad entries are given in the form's order and units, on the page and in the copy" {
  tab = open_started([])
  tab.click("Meters, liters")
  type_all(tab, [("Reopen by", "1999-01-01"), ("Pump flow", "40000"), ("Mixing time", "169")])
  expect tab.texts(css(".instruction"))
    == ["Lower the water 60.96 cm for drains 1–3, and 28 cm for drain 4."]
  reasons: List<Text> = [
    "Reopen by: Enter the whole year, 2000 or later.",
    "Pump flow: Enter at most 37,854.117 L/min.",
    "Mixing time: Enter at most 168 hours.",
  ]
  expect tab.texts(css("#reopening li")) == reasons
  expect copied_plan(tab).ends_with("\n\nThe timetable needs a little more.\n{reasons.join("\n")}")
}

test "more than 366 days closed is all that's said" {
  tab = open_started([("Pump flow", "1"), ("Reopen by", "2027-05-28")])
  expect figures(tab)[0] == "250 days"
  tab.type("Pump flow", each("0.5", "0.000001"))
  expect tab.texts(css("#reopening")) == ["The pool would be closed for more than 366 days."]
  expect tab.texts(css(".instruction")) == [usual_drains]
}

test "a timetable may run past either end of the dates that can be entered" {
  tab = open_started([("Start date", "9999-12-31"), ("Reopen by", "2000-01-01")])
  expect heading(tab).starts_with("The pool reopens Thu 13 Jan 10000")
  expect figures(tab)[2] == "Fri 17 Dec 1999"
}

// A browser takes 05/03/27 for the year 27.
test "a year before 2000 is a bad entry, on the page and in the copy" {
  (label, date) =
    each(("Start date", "0027-05-03"), ("Start date", "1999-12-31"), ("Reopen by", "0027-05-20"))
  tab = open_started([("Reopen by", "2027-05-10"), (label, date)])
  reason = "{label}: Enter the whole year, 2000 or later."
  expect tab.texts(css("#reopening li")) == [reason]
  expect figures(tab) == [] and tab.count(css("#steps")) == 0
  expect tab.attribute(label, "aria-invalid") == "true"
  expect tab.texts(css(".instruction")) == [usual_drains]
  expect copied_plan(tab).ends_with("\n\nThe timetable needs a little more.\n{reason}")
}

test "the work may start on the first day of 2000" {
  expect heading(open_started([("Start date", "2000-01-01")]))
    == "The pool reopens Mon 17 Jan 2000 at 8:00"
}

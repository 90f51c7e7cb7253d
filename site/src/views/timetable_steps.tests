import test_tabs { BrowserTab, css, wait }
import ./page_helpers { open_started }

with test_tabs

fn column(tab: BrowserTab, chore: Chore) -> List<Text> {
  tab.texts(css("#steps tbody td:nth-child({Int(chore) + 2}) .chore"))
}

fn with_timers(tab: BrowserTab) -> List<Bool> {
  column(tab, :refill).map(text => text.contains("needs a timer"))
}

test "each of the example's steps has its start, its end and its length" {
  tab = open_started([])
  expect tab.texts(css("#steps th")) == ["Drain", "Pump out", "Refill", "Mix", "Test"]
  expect tab.texts(css("#steps tbody b")) == ["Drain 1", "Drain 2", "Drain 3", "Drain 4"]
  expect column(tab, :pump) == [
    "Mon 3 May, 8:00 to Mon 3 May, 16:59 Runs 8 h 59 min",
    "Wed 5 May, 15:26 to Thu 6 May, 15:25 Runs 8 h 59 min in working hours",
    "Mon 10 May, 8:00 to Mon 10 May, 16:59 Runs 8 h 59 min",
    "Wed 12 May, 15:26 to Thu 13 May, 10:33 Runs 4 h 7 min in working hours",
  ]
  expect column(tab, :refill) == [
    "Mon 3 May, 16:59 to Tue 4 May, 15:26 Runs 22 h 27 min",
    "Thu 6 May, 15:25 to Fri 7 May, 13:52 Runs 22 h 27 min",
    "Mon 10 May, 16:59 to Tue 11 May, 15:26 Runs 22 h 27 min",
    "Thu 13 May, 10:33 to Thu 13 May, 20:51 Runs 10 h 18 min It fills outside working hours, so the hose needs a timer",
  ]
  expect column(tab, :mix) == [
    "Tue 4 May, 15:26 to Wed 5 May, 15:26 Runs 24 h",
    "Fri 7 May, 13:52 to Sat 8 May, 13:52 Runs 24 h",
    "Tue 11 May, 15:26 to Wed 12 May, 15:26 Runs 24 h",
    "Fri 14 May, 8:00 to Sat 15 May, 8:00 Runs 24 h Add 1,464 lb of salt as it starts",
  ]
  expect column(tab, :check) == [
    "Wed 5 May, 15:26 Expect calcium 674, stabilizer 103 and salt 2,122 ppm",
    "Mon 10 May, 8:00 Expect calcium 496, stabilizer 66 and salt 1,431 ppm",
    "Wed 12 May, 15:26 Expect calcium 383, stabilizer 43 and salt 989 ppm",
    "Mon 17 May, 8:00 Expect calcium 349, stabilizer 36 and salt 3,200 ppm",
  ]
  expect tab.is_visible(
    "These times are estimates. Stop the pump at the waterline, and not by the clock."
  )
}

test "the timetable follows the style of drains" {
  tab = open_started([])
  tab.click("Equal drains")
  expect column(tab, :pump)[0].contains("to Mon 3 May, 15:52")
  expect column(tab, :refill).map(text => text.contains(", 6:02 Runs"))
    == [false, true, false, true]
  expect with_timers(tab) == [false, true, false, true]
  expect tab.is_visible("The pool reopens Mon 17 May 2027 at 8:00")
}

test "a hose that's watched pauses, and never needs a timer" {
  tab = open_started([])
  tab.click("The hose may run unattended")
  expect column(tab, :refill)[0]
    == "Mon 3 May, 16:59 to Thu 6 May, 12:26 Runs 22 h 27 min in working hours"
  expect with_timers(tab) == [false, false, false, false]
}

test "a pump may stop in the minute that work ends" {
  tab = open_started([("Work ends", "16:59")])
  expect column(tab, :pump)[0] == "Mon 3 May, 8:00 to Mon 3 May, 16:59 Runs 8 h 59 min"
  expect column(tab, :refill)[0].starts_with("Mon 3 May, 16:59")
  tab.type("Work ends", "16:58")
  expect column(tab, :pump)[0].contains("to Tue 4 May, 8:01")
}

test "one deep drain with no mixing is tested as soon as it's full" {
  tab = open_started([("Deepest safe drain", "60"), ("Mixing time", "0")])
  expect tab.texts(css(".instruction")) == ["Lower the water 59 in."]
  expect column(tab, :pump)
    == ["Mon 3 May, 8:00 to Wed 5 May, 9:32 Runs 19 h 32 min in working hours"]
  expect column(tab, :mix)[0].starts_with("Fri 7 May, 10:22 to Fri 7 May, 10:22 Runs 0 min Add ")
  expect tab.is_visible("The pool reopens Fri 7 May 2027 at 10:22")
}

test "a pool can fill on a leap day" {
  tab = open_started([
    ("Calcium in the pool", "420"),
    ("Stabilizer in the pool", "50"),
    ("Start date", "2028-02-28"),
  ])
  expect column(tab, :refill)[0].contains("to Tue 29 Feb, 9:33")
}

test "salt is named in the chosen units, and only if some is needed" {
  tab = open_started([])
  tab.click("Meters, liters")
  expect column(tab, :mix)[3].ends_with("Add 664 kg of salt as it starts")
  if each(true, false) {
    tab.type("Salt target", "500")
  } else {
    tab.click("It's a saltwater pool")
  }

  expect column(tab, :mix)[3].ends_with("Runs 24 h")
}

test "salt that's too little to weigh is left out of the total, the advice and the steps" {
  tab = open_started([("Salt in tap water", "3,200"), ("Salt target", "3,200.001")])
  expect tab.texts(css("#total-salt dd")) == ["None", "It ends at 3,200 ppm"]
  expect tab.texts(css("#salt-advice"))
    == ["The pool loses 0 lb of salt. It ends at 3,200 ppm, so add none."]
  expect column(tab, :mix).map(text => text.ends_with("Runs 24 h")) == [true; 4]
  expect column(tab, :check).map(text => text.ends_with("and salt 3,200 ppm")) == [true; 4]
}

test "the steps go when there's no timetable" {
  tab = open_started([])
  expect tab.count(css("#steps")) == 1
  (label, text) = each(("Start date", ""), ("Pump flow", "abc"), ("Pump flow", "0.5"))
  tab.type(label, text)
  expect tab.count(css("#steps")) == 0
}

test "a button leads to the steps, and all 50 drains fit any window" {
  set_time_limit(120s)
  tab = open_started([("Deepest safe drain", "2"), ("Reopen by", "2027-05-28")])
  for width in [320, 390, 700, 1024, 1280] {
    tab.resize(width, 800)
    expect (width, tab.overflows_horizontally(css("html"))) == (width, false)
    expect (width, tab.overflows_horizontally(css("#steps .in-pane"))) == (width, false)
  }

  tab.click("See each step ↓")
  wait(1s)
  expect tab.is_focused(css("#steps")) and column(tab, :check).size == 50
}

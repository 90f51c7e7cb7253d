import test_tabs { BrowserTab, css, open_tab }
import ../entry/field { Field }
import ../entry/form { Form, OutlineChoice }
import ../entry/form_helpers { SaltPpm, example_with_salt, first_figure }
import ../entry/units { Units }
import ../rules/measures { liter, ppm }
import ./page_helpers { copied_lines, copied_plan, open_started, open_with, summary, warnings }

with test_tabs

test "the copied plan says what the page does" {
  tab = open_tab("/")
  expect copied_plan(tab) == """
    Drain and refill 4 times.
    The pool holds 74,899 gal, and may be lowered 24 in at most.
    Calcium falls from 950 to 349 ppm, which meets its target of 350.
    Stabilizer falls from 160 to 36 ppm, which meets its target of 50.
    Calcium governs: it needs 4 drains, where stabilizer needs 3.
    Lower the water 24 in for drains 1–3, and 11 in for drain 4.
    Fresh water: 93,132 gal
    Refill time: 77 h 37 min
    Water cost: $605.36
    Salt to add after the last refill: 1,464 lb
    The pool loses 1,464 lb of salt. Add 1,464 lb after the last refill, to bring it to 3,200 ppm.
    """
}

test "the copied plan doesn't leave out a target that's missed" {
  tab = open_tab("/")
  tab.type("Calcium target", "180")
  expect copied_plan(tab).contains("Calcium can't reach 180 ppm by partial drains")
}

test "the copied plan warns of a bare floor" {
  tab = open_tab("/")
  tab.type("Deepest safe drain", "42")
  expect copied_plan(tab).contains("Lowering the water 42 in uncovers the shallow floor.")
}

test "every warning on the page is in the copied plan" {
  set_time_limit(120s)
  tab = open_tab("/")
  var seen = Set<Text>()
  for limit in ["1", "24", "72"] {
    for (now, tap) in [("950", "180"), ("950", "400"), ("300", "500")] {
      tab.type("Deepest safe drain", limit)
      tab.type("Calcium in the pool", now)
      tab.type("Calcium in tap water", tap)
      copied = copied_plan(tab)
      expect warnings(tab).filter(warning => not copied.contains(warning)) == []
      for warning in warnings(tab) { seen.add(warning.words().list()[1]) }
    }
  }

  // Those pools get each kind of warning.
  expect seen == Set.of(["would", "can't", "rises", "the"])
}

test "the copied plan tells the limit from the drains, and the salt to add from the salt lost" {
  tab = open_tab("/")
  tab.type("Deepest safe drain", "72")
  tab.type("Salt target", "500")
  lines = copied_lines(tab)
  expect lines[1] == "The pool holds 74,899 gal, and may be lowered 72 in at most."
  expect lines[5] == "Lower the water 59 in."
  expect lines[9] == "Salt to add after the last refill: 0 lb"
}

test "a copied plan with no drains has no instruction or totals" {
  tab = open_tab("/")
  tab.type("Calcium target", "950")
  tab.type("Stabilizer target", "200")
  expect copied_plan(tab) == """
    No drain is needed.
    The pool holds 74,899 gal, and may be lowered 24 in at most.
    Calcium is at 950 ppm, which is within its target of 950.
    Stabilizer is at 160 ppm, which is within its target of 200.
    Salt is at its target of 3,200 ppm, so add none.
    """
}

test "the copied plan says that the drains make calcium worse" {
  tab = open_with([("Calcium in the pool", "360"), ("Calcium in tap water", "600")])
  expect copied_lines(tab)[2..7] == [
    "Calcium can't reach 350 ppm by partial drains, because the tap water itself has 600. Choose a target above 600, or refill with purer water.",
    "Calcium goes from 360 to 526 ppm.",
    "Stabilizer falls from 160 to 50 ppm, which meets its target of 50.",
    "Stabilizer governs: the calcium target is out of reach.",
    "Lower the water 24 in for drains 1–2, and 16 in for drain 3.",
  ]
}

test "a copy gives a reading that's out of reach its warning, its course and then its aim" {
  tab = open_with([
    ("Safety margin", "10"),
    ("Calcium in the pool", "360"),
    ("Calcium in tap water", "600"),
  ])
  expect summary(tab)[1] == "Lower the water 24 in for drains 1–2, and 21 in for drain 3."
  expect copied_lines(tab)[2..5] == [
    "Calcium can't reach 350 ppm by partial drains, because the tap water itself has 600. Choose a target above 600, or refill with purer water.",
    "Calcium goes from 360 to 533 ppm.",
    "Calcium is left at 533 ppm, over its aim of 315 and its target of 350.",
  ]
}

test "a copy says that a reading at the tap water's level starts and ends there" {
  tab = open_with([("Calcium in the pool", "400"), ("Calcium in tap water", "400")])
  expect summary(tab)[1] == "Lower the water 24 in for drains 1–2, and 16 in for drain 3."
  expect copied_lines(tab)[2..4] == [warnings(tab)[0], "Calcium starts and ends at 400 ppm."]
}

test "a copy says where a reading ends if it needs too many drains" {
  tab = open_with([("Deepest safe drain", "1.8")])
  expect summary(tab)[0] == "Drain and refill 43 times"
  expect copied_lines(tab)[2..4] == [warnings(tab)[0], "Calcium goes from 950 to 421 ppm."]
}

test "a copy with no drains follows each warning with the aim that's missed" {
  tab = open_with([("Safety margin", "10"), ("Deepest safe drain", "1")])
  expect copied_plan(tab) == """
    Partial drains won't do it.
    The pool holds 74,899 gal, and may be lowered 1 in at most.
    Calcium would take more than 50 drains within your limit to reach 350 ppm. Choose a higher target, or ask a pool service whether a deeper drain is safe.
    Calcium is left at 950 ppm, over its aim of 315 and its target of 350.
    Stabilizer would take more than 50 drains within your limit to reach 50 ppm. Choose a higher target, or ask a pool service whether a deeper drain is safe.
    Stabilizer is left at 160 ppm, over its aim of 45 and its target of 50.
    """
}

test "the copied plan says that salt ends over its target" {
  tab = open_with([
    ("Calcium in the pool", "400"),
    ("Stabilizer in the pool", "50"),
    ("Salt in the pool", "6,000"),
  ])
  lines = copied_lines(tab)
  expect lines[5] == "Lower the water 15.5 in."
  expect lines[9..] == [
    "Salt to add after the last refill: 0 lb",
    "The pool loses 842 lb of salt. It ends at 4,654 ppm, which is over its target of 3,200, so add none.",
  ]
}

// With so few levels, every verdict comes up, and so does a level that stays as it is.
type Hundreds = Int where 0 <= it <= 4

test "a copy with drains has each reading today and at the end, whatever its verdict" (
  levels: (Hundreds, Hundreds, Hundreds),
  has_margin: Bool,
  is_slow: Bool,
) {
  for (now, tap, target) in [
    (Field.calcium_now, Field.calcium_tap, Field.calcium_target),
    (Field.stabilizer_now, Field.stabilizer_tap, Field.stabilizer_target),
  ] {
    var form = Form.example()
    form.enter(now, "{100 * levels.0}")
    form.enter(tap, "{100 * levels.1}")
    form.enter(target, "{100 * levels.2 + 1}")
    if has_margin { form.enter(:margin, "10") }
    if is_slow { form.enter(:limit, "2") }

    estimate = form.estimate()
    lines = plan_part(estimate).lines().map(line => "{line}")
    expect not estimate.plan.drops.is_empty()
    for mineral in Mineral.all {
      reading = estimate.plan.job.reading(mineral)
      (today, end) = (reading.now / ppm, estimate.plan.final_level(reading).ceil_div(ppm))
      both = if today == end { "starts and ends at {end} ppm" } else { "from {today} to {end} ppm" }
      expect lines.count(line => line.starts_with(mineral.label) and line.contains(both)) == 1
    }
  }
}

test "the copy has the page's advice on salt, whatever that is" {
  set_time_limit(120s)
  tab = open_tab("/")
  tab.type("Stabilizer in the pool", "40")
  for calcium in ["950", "300"] {
    tab.type("Calcium in the pool", calcium)
    for target in ["3,400", "500"] {
      tab.type("Salt target", target)
      [advice] = tab.texts(css("#salt-advice")) else panic("the page has no advice on salt")
      expect copied_plan(tab).contains(advice)
    }
  }
}

// The milligrams that a line tells the caretaker to add.
fn salt_named(line: Str) -> F64 {
  words = line.words().list()
  at = words.find_where(word => word is "lb" | "kg") else return 0.0
  first_figure(words[at - 1]) * if words[at] == "lb" { 453_592.37 } else { 1_000_000.0 }
}

test "the salt that's named brings the pool to its target, with or without drains" (
  now: SaltPpm,
  tap: SaltPpm,
  target: SaltPpm,
  units: Units,
  outline: OutlineChoice,
  needs_drains: Bool,
) {
  var form = Form { ..example_with_salt(now, tap, target), units, outline }
  form.enter(:calcium_now, if needs_drains { "950" } else { "300" })
  form.enter(:stabilizer_now, "40")

  estimate = form.estimate()
  salt = estimate.salt else panic("the example is a saltwater pool")
  copied = plan_part(estimate)
  advice = copied.lines().filter(line => line.lower_ascii().contains("salt"))
  expect advice.size == if needs_drains { 2 } else { 1 }

  // A weight is written to within half a percent or 5 grams, and none goes in water that has
  // enough.
  liters = F64(estimate.plan.job.pool.volume()) / F64(liter)
  missing = F64(max(salt.target - estimate.plan.final_level(salt), 0)) / F64(ppm) * liters
  expect (salt_named(advice[0]) - missing).abs() <= max(0.005 * missing, 5000.0)
}

// The copy in two parts, which are the plan and what follows it.
fn copy_parts(tab: BrowserTab) -> (Text, Text) {
  copied = copied_plan(tab)
  (plan, rest) = copied.cut_text("\n\n")
  (plan, rest else "")
}

test "the copied plan has the whole timetable" {
  expect copy_parts(open_started([("Reopen by", "2027-05-28")])).1 == """
    The pool reopens Mon 17 May 2027 at 8:00.
    It reopens in time for Fri 28 May 2027.
    Closed for: 15 days, from Mon 3 May 2027
    Longest below full: 46 h 26 min, while groundwater can lift the pool
    Latest start: Fri 14 May 2027, to reopen by Fri 28 May

    Drain 1
    Pump out: Mon 3 May, 8:00 to Mon 3 May, 16:59. Runs 8 h 59 min.
    Refill: Mon 3 May, 16:59 to Tue 4 May, 15:26. Runs 22 h 27 min.
    Mix: Tue 4 May, 15:26 to Wed 5 May, 15:26. Runs 24 h.
    Test: Wed 5 May, 15:26. Expect calcium 674, stabilizer 103 and salt 2,122 ppm.

    Drain 2
    Pump out: Wed 5 May, 15:26 to Thu 6 May, 15:25. Runs 8 h 59 min in working hours.
    Refill: Thu 6 May, 15:25 to Fri 7 May, 13:52. Runs 22 h 27 min.
    Mix: Fri 7 May, 13:52 to Sat 8 May, 13:52. Runs 24 h.
    Test: Mon 10 May, 8:00. Expect calcium 496, stabilizer 66 and salt 1,431 ppm.

    Drain 3
    Pump out: Mon 10 May, 8:00 to Mon 10 May, 16:59. Runs 8 h 59 min.
    Refill: Mon 10 May, 16:59 to Tue 11 May, 15:26. Runs 22 h 27 min.
    Mix: Tue 11 May, 15:26 to Wed 12 May, 15:26. Runs 24 h.
    Test: Wed 12 May, 15:26. Expect calcium 383, stabilizer 43 and salt 989 ppm.

    Drain 4
    Pump out: Wed 12 May, 15:26 to Thu 13 May, 10:33. Runs 4 h 7 min in working hours.
    Refill: Thu 13 May, 10:33 to Thu 13 May, 20:51. Runs 10 h 18 min. It fills outside working hours, so the hose needs a timer.
    Mix: Fri 14 May, 8:00 to Sat 15 May, 8:00. Runs 24 h. Add 1,464 lb of salt as it starts.
    Test: Mon 17 May, 8:00. Expect calcium 349, stabilizer 36 and salt 3,200 ppm.

    These times are estimates. Stop the pump at the waterline, and not by the clock.
    """
}

test "the copied timetable warns of a missed target and a missed date" {
  tab = open_started([("Calcium in tap water", "400"), ("Reopen by", "2027-05-11")])
  expect copy_parts(tab).1.starts_with(
    "The pool reopens Wed 12 May 2027 at 8:00, but calcium is still over its target.\nIt won't reopen by Tue 11 May 2027.\n"
  )
}

test "the copy says why it has no timetable" {
  tab = open_started([("Pump flow", "0.5")])
  expect copy_parts(tab).1 == "The pool would be closed for more than 366 days."
  tab.type("Pump flow", "abc")
  tab.type("Mixing time", "169")
  expect copy_parts(tab).1 == """
    The timetable needs a little more.
    Pump flow: Enter a number.
    Mixing time: Enter at most 168 hours.
    """
}

test "nothing in the timetable's section changes the plan or its warnings" {
  set_time_limit(120s)
  tab = open_tab("/")
  tab.type("Deepest safe drain", "42")
  tab.type("Calcium in tap water", "400")
  shown = css(".summary, .answer > .alert, .totals, section:not(#steps) tbody")
  (page, copied) = (tab.texts(shown), copy_parts(tab).0)
  expect page.size == 5
  for (label, text) in [
    ("Start date", "2027-05-03"), ("Reopen by", "2027-05-04"), ("Mixing time", "168"),
    ("Pump flow", "0.001"), ("Pump flow", ""), ("Work ends", "01:00"),
  ] {
    tab.type(label, text)
    expect (tab.texts(shown), copy_parts(tab).0) == (page, copied)
  }
}

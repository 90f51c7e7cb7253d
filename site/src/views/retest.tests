// What happens to a caretaker who tests the water partway, and plans the rest as the page advises.
import test_tabs { BrowserTab, css }
import ../entry/field { Field }
import ../entry/form_helpers { SaltPpm, example_with_salt }
import ../entry/outcome { Outcome }
import ../rules/dilution { Reading }
import ../rules/measures { liter, ppm }
import ../rules/supplies { salt_to_add }
import ./page_helpers { copied_plan, open_started, type_all }
import ./timetable_wording { Chore }

fn expected_levels(tab: BrowserTab) -> List<Text> {
  tab.texts(css("#steps tbody td:nth-child(5) small"))
}

fn advice_to_retest(tab: BrowserTab) -> Text {
  tab.texts(css("li")).filter(advice => advice.starts_with("Mix")).join("")
}

test "the example's tests expect salt too, on the page and in the copy" with test_tabs {
  tab = open_started([])
  expect expected_levels(tab) == [
    "Expect calcium 674, stabilizer 103 and salt 2,122 ppm",
    "Expect calcium 496, stabilizer 66 and salt 1,431 ppm",
    "Expect calcium 383, stabilizer 43 and salt 989 ppm",
    "Expect calcium 349, stabilizer 36 and salt 3,200 ppm",
  ]
  copied = copied_plan(tab)
  expect expected_levels(tab).all(levels => copied.contains(levels))

  tab.click("It's a saltwater pool")
  expect expected_levels(tab)[2] == "Expect calcium 383 and stabilizer 43 ppm"
}

test "the last test expects what the drains leave, if no salt is added" with test_tabs {
  tab = open_started([
    ("Calcium in the pool", "400"),
    ("Stabilizer in the pool", "50"),
    ("Salt in the pool", "6,000"),
  ])
  expect expected_levels(tab) == ["Expect calcium 349, stabilizer 39 and salt 4,654 ppm"]
}

test "following the advice after the third test gives the rest of the salt and the days"
    with test_tabs {
  tab = open_started([("Reopen by", "2027-05-10")])
  expect advice_to_retest(tab).ends_with(
    "Enter the new calcium, stabilizer and salt readings here to plan the rest, and move the start date to the next full day of pumping."
  )
  type_all(tab, [
    ("Calcium in the pool", "383"),
    ("Stabilizer in the pool", "43"),
    ("Salt in the pool", "989"),
    ("Start date", "2027-05-13"),
  ])

  expect tab.texts(css(".summary h2, .instruction"))
    == ["Drain and refill once", "Lower the water 11 in."]
  expect tab.texts(css("#total-salt dt + dd")) == ["1,463 lb"]
  expect tab.texts(css("#reopening h3, #reopening p"))
    == ["The pool reopens Mon 17 May 2027 at 8:00", "It won't reopen by Mon 10 May 2027."]
}

test "the advice names each entry that the drains leave out of date, and no other" with test_tabs {
  has_salt = each(true, false)
  (label, text, has_timetable) = each(
    ("Pump flow", "50", true),
    ("Start date", "", false),
    ("Pump flow", "abc", false),
    ("Pump flow", "0.5", false),
  )
  tab = open_started([(label, text)])
  if not has_salt { tab.click("It's a saltwater pool") }

  advice = advice_to_retest(tab)
  expect advice.contains("calcium") and advice.contains("stabilizer")
  expect (advice.contains("salt"), advice.contains("start date")) == (has_salt, has_timetable)
}

type Inches = Int where 12 <= it <= 60

test "entering what any test expects leaves the pool with the salt that it needs" (
  now: SaltPpm,
  tap: SaltPpm,
  target: SaltPpm,
  limit: Inches,
) {
  var form = example_with_salt(now, tap, target)
  form.enter(:limit, "{limit}")
  form.timing.start_date = "2027-05-03"

  first = form.estimate()
  salt = first.salt else panic("the example is a saltwater pool")
  :closed(closure) = Outcome(first, form.timing) else panic("there's no timetable")
  for index, drain in timetable_wording.drains(first, closure) {
    var retested = copy form
    words = drain.chores[Int(Chore.check)].detail.words().list()
    for (name, field) in [
      ("calcium", Field.calcium_now),
      ("stabilizer", Field.stabilizer_now),
      ("salt", Field.salt_now),
    ] {
      if words.find(name) is some(at) { retested.enter(field, words[at + 1].replace(",", "")) }
    }

    // What the water really has. The last mix has put in any salt that was missing.
    refilled = first.plan.levels(salt)[index + 1]
    real = if index + 1 == first.plan.drops.size { max(refilled, salt.target) } else { refilled }
    rest = retested.estimate()
    entered = rest.salt else panic("it's still a saltwater pool")
    expect 0 <= entered.now - real < ppm

    diluted = F64(rest.plan.final_level(Reading { ..salt, now: real })) / F64(ppm)
    added = F64(salt_to_add(rest.plan, entered)) * F64(liter) / F64(rest.plan.job.pool.volume())
    expect (diluted + added - max(diluted, F64(target))).abs() < 1.0
  }
}

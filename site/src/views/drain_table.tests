import test_tabs { BrowserTab, css, open_tab }
import ../entry/form { Form }
import ../entry/form_helpers { SaltPpm, example_with_salt, first_figure }
import ../entry/units { Units }
import ../rules/measures { liter, ppm }

with test_tabs

fn rows_shown(tab: BrowserTab) -> List<Text> {
  cells = tab.texts(css("tbody td")).filter(cell => not cell.is_empty())
  var shown = List<Text>()
  for row in cells.chunks(tab.count(css("thead th"))) { shown.push(row.join(" | ")) }
  shown
}

test "each drain has its depth, water, time, cost and levels" {
  tab = open_tab("/")
  expect tab.texts(css("thead th")).join(" | ")
    == "Step | Lower by | Water | Refill time | Cost | Calcium | Stabilizer | Salt"
  expect rows_shown(tab) == [
    "Drain 1 | 24 in | 26,930 gal | 22 h 27 min | $175.04 | 674 | 103 | 2,122",
    "Drain 2 | 24 in | 26,930 gal | 22 h 27 min | $175.04 | 496 | 66 | 1,431",
    "Drain 3 | 24 in | 26,930 gal | 22 h 27 min | $175.04 | 383 | 43 | 989",
    "Drain 4 | 11 in | 12,343 gal | 10 h 18 min | $80.23 | 349 | 36 | 859",
  ]
}

test "a drain below the shallow floor takes only the water that's really there" {
  tab = open_tab("/")
  tab.click("It's a saltwater pool")
  tab.type("Deepest safe drain", "72")

  // Over the whole surface, 59 in would be 66,203 gallons.
  expect rows_shown(tab) == ["Drain 1 | 59 in | 58,593 gal | 48 h 50 min | $380.85 | 348 | 35"]
  expect tab.count(css("#salt-advice")) == 0
}

test "the salt that's lost is told apart from the salt to add" {
  tab = open_tab("/")
  tab.type("Salt target", "3400")
  expect tab.texts(css("#salt-advice")) == [
    "The pool loses 1,464 lb of salt. Add 1,589 lb after the last refill, to bring it to 3,400 ppm.",
  ]
  for label in ["Salt in the pool", "Salt target"] { tab.type(label, "200") }
  expect tab.texts(css("#salt-advice"))
    == ["The pool loses 0 lb of salt. It ends at 200 ppm, so add none."]
}

// The tap water has 200 ppm.
test "salt that ends over its target isn't said to reach it" {
  tab = open_tab("/")
  target = each("800", "200", "100")
  tab.type("Salt target", target)
  expect tab.texts(css("#salt-advice")) == [
    "The pool loses 1,464 lb of salt. It ends at 859 ppm, which is over its target of {target}, so add none.",
  ]
}

test "a caretaker who follows the advice on salt ends at the level that it names" (
  now: SaltPpm,
  tap: SaltPpm,
  target: SaltPpm,
  units: Units,
) {
  form = Form { ..example_with_salt(now, tap, target), units }
  estimate = form.estimate()
  salt = estimate.salt else panic("the example is a saltwater pool")
  advice = wording.salt_advice(estimate, salt)
  words = advice.words().list()
  added = if words.find("Add") is some(at) { first_figure(words[at + 1]) } else { 0.0 }
  named = first_figure(
    words[(words.find_where(word => word.starts_with("ppm")) else panic("no level")) - 1]
  )

  // A weight is rounded, and half a kilogram is under 2 ppm of this pool.
  milligrams = added * if units is :us { 453_592.37 } else { 1_000_000.0 }
  liters = F64(estimate.plan.job.pool.volume()) / F64(liter)
  end = F64(estimate.plan.final_level(salt)) / F64(ppm) + milligrams / liters
  expect (named - end).abs() < 2.0
}

test "no column is cut off, at any width of window" {
  tab = open_tab("/")
  for width in [320, 390, 700, 768, 1024, 1150, 1200, 1280, 1400] {
    tab.resize(width, 800)
    expect (width, tab.overflows_horizontally(css(".in-pane"))) == (width, false)
  }
}

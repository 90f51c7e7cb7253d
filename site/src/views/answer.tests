import test_tabs { BrowserTab, css, open_tab }
import ./page_helpers { copied_plan, open_with, summary, type_all }

with test_tabs

// The example holds 10,012.5 cubic feet, and each inch of it is 150.
test "the example's plan and totals" {
  tab = open_tab("/")
  expect summary(tab) == [
    "Drain and refill 4 times",
    "Lower the water 24 in for drains 1–3, and 11 in for drain 4.",
    "Calcium governs: it needs 4 drains, where stabilizer needs 3.",
  ]
  expect tab.count(css(".alert.danger")) == 0

  // Those 83 inches are 12,450 cubic feet. They leave 858.4 ppm of salt in 283,522 liters.
  expect tab.texts(css("#total-water dd")) == ["93,132 gal", "124% of the pool"]
  expect tab.texts(css("#total-time dd")) == ["77 h 37 min", "at 20 gal/min"]
  expect tab.texts(css("#total-cost dd")) == ["$605.36", "at $6.50 per 1,000 gal"]
  expect tab.texts(css("#total-salt dd")) == ["1,464 lb", "37 bags of 40 lb"]
}

test "equal drains are shallower, and take more water" {
  tab = open_tab("/")
  tab.click("Equal drains")
  expect tab.texts(css(".instruction")) == ["Lower the water 21 in each time."]
  expect tab.texts(css("#total-water dd")) == ["94,255 gal", "126% of the pool"]
}

test "in metric, the last drain stops at a whole centimeter" {
  tab = open_tab("/")
  tab.click("Meters, liters")
  expect tab.texts(css(".instruction"))
    == ["Lower the water 60.96 cm for drains 1–3, and 28 cm for drain 4."]
  tab.type("Water price", "2")
  tab.type("Refill flow", "100")
  expect tab.texts(css(".totals dt + dd")) == ["352,645 L", "58 h 47 min", "$705.29", "664 kg"]
}

test "the totals quote the flow and the price as they were typed" {
  tab = open_tab("/")
  tab.type("Refill flow", "7.3")
  expect tab.texts(css("#total-time dd"))[1] == "at 7.3 gal/min"
  tab.click("Meters, liters")
  tab.type("Water price", "2.35")
  expect tab.texts(css("#total-cost dd"))[1] == "at $2.35 per m³"
}

// The pool holds 326 m³, and 97.28 at the limit. Calcium lets the second drain leave 110.48, and a
// drop of 125 cm leaves 111.13, where one of 126 leaves 110.18.
test "every field reaches the plan, with a different number in each" {
  tab = open_tab("/")
  tab.click("Meters, liters")
  tab.click("L-shape")
  type_all(tab, [
    ("Length", "20"),
    ("Width", "8"),
    ("Wing length", "6"),
    ("Wing width", "5"),
    ("Shallow depth", "1"),
    ("Deep depth", "3"),
    ("Shallow end length", "7"),
    ("Slope length", "9"),
    ("Calcium in the pool", "1900"),
    ("Calcium in tap water", "120"),
    ("Calcium target", "300"),
    ("Stabilizer in the pool", "110"),
    ("Stabilizer in tap water", "4"),
    ("Stabilizer target", "45"),
    ("Salt in the pool", "3000"),
    ("Salt in tap water", "150"),
    ("Salt target", "3400"),
    ("Deepest safe drain", "140"),
    ("Refill flow", "60"),
    ("Water price", "2.35"),
  ])

  expect summary(tab) == [
    "Drain and refill twice",
    "Lower the water 140 cm for drain 1, and 126 cm for drain 2.",
    "Calcium governs: it needs 2 drains, where stabilizer needs 1.",
  ]
  expect tab.texts(css("#chart-calcium ol b")) == ["1,900", "652", "300"]
  expect tab.texts(css("#chart-stabilizer ol b")) == ["110", "36", "15"]
  expect tab.texts(css(".totals dt + dd")) == ["444,543 L", "123 h 30 min", "$1,044.68", "966 kg"]
}

// The wing's 300 square feet hold 2,400 cubic feet, and each inch of the whole surface is 175.
test "an L with a diving well in its wing gets a plan for all of its water" {
  tab = open_tab("/")
  tab.click("L-shape")
  tab.type("Wing depth", "8")
  expect tab.texts(css(".holds b")) == ["92,852 gal"]
  expect tab.texts(css(".instruction"))
    == ["Lower the water 24 in for drains 1–3, and 17 in for drain 4."]
  expect tab.texts(css(".totals dt + dd")) == ["116,509 gal", "97 h 6 min", "$757.31", "1,813 lb"]
}

// A drain of 24 in takes 3,600 cubic feet from the main part, and all 450 from the wing.
test "a drain below a shallow wing's floor takes only the water that's there" {
  tab = open_tab("/")
  tab.click("L-shape")
  tab.type("Wing depth", "1.5")
  expect tab.texts(css(".holds b, #total-water dt + dd")) == ["78,265 gal", "94,161 gal"]
  expect tab.texts(css(".instruction"))
    == ["Lower the water 24 in for drains 1–3, and 2.5 in for drain 4."]
}

test "a pool with round ends and a sloping floor gets its plan and totals" {
  tab = open_tab("/")
  tab.click("Round ends")
  expect tab.texts(css(".holds b")) == ["66,591 gal"]
  expect summary(tab)[1] == "Lower the water 24 in for drains 1–3, and 10.5 in for drain 4."
  expect tab.texts(css(".totals dt + dd")) == ["82,638 gal", "68 h 52 min", "$537.15", "1,301 lb"]
}

test "the page says why a reading governs" {
  tab = open_tab("/")
  tab.type("Stabilizer target", "30")
  expect tab.is_visible(
    "Stabilizer governs: both readings need 4 drains, but it needs more of the water replaced."
  )
  tab.type("Calcium target", "950")
  expect tab.is_visible("Stabilizer governs: calcium isn't over its target today.")
  tab.type("Calcium target", "757.5")
  tab.type("Stabilizer target", "120")
  expect summary(tab)
    == ["Drain and refill once", "Lower the water 17 in.", "Calcium and stabilizer govern equally."]
}

test "a target at or below the tap water's level is never promised" {
  tab = open_tab("/")
  target = each("180", "179")
  tab.type("Calcium target", target)
  expect tab.texts(css(".alert.danger")) == [
    "Calcium can't reach {target} ppm by partial drains, because the tap water itself has 180. Choose a target above 180, or refill with purer water.",
  ]
  expect tab.is_visible("Stabilizer governs: the calcium target is out of reach.")

  tab.type("Stabilizer target", "0")
  expect summary(tab) == ["Partial drains won't do it"]
  expect tab.texts(css(".alert.danger"))[1]
    == "Stabilizer can't reach 0 ppm by partial drains, because each one leaves some behind. Choose a target above 0."
  expect tab.count(css(".totals")) == 0
}

test "hard tap water that would spoil good calcium gets a warning" {
  tab = open_tab("/")
  tab.type("Calcium in the pool", "300")
  tab.type("Calcium in tap water", "500")
  expect tab.texts(css(".alert.danger")) == [
    "Calcium rises from 300 to 438 ppm, past its target of 350, because the tap water has 500. Refill with purer water to avoid that.",
  ]
}

test "a limit that's too small to be of use gets no plan" {
  tab = open_tab("/")
  tab.type("Deepest safe drain", "1")
  expect summary(tab) == ["Partial drains won't do it"]
  expect tab.texts(css(".alert.danger"))[0].starts_with("Calcium would take more than 50 drains")
}

test "two targets that are missed for different reasons each get their own advice" {
  tab = open_tab("/")
  tab.type("Deepest safe drain", "1")
  tab.type("Calcium target", "180")
  expect tab.texts(css(".alert.danger")) == [
    "Calcium can't reach 180 ppm by partial drains, because the tap water itself has 180. Choose a target above 180, or refill with purer water.",
    "Stabilizer would take more than 50 drains within your limit to reach 50 ppm. Choose a higher target, or ask a pool service whether a deeper drain is safe.",
  ]
  expect tab.texts(css(".charts .badge.danger")) == ["Out of reach", "Out of reach"]
}

test "a pool that's on target needs no drain" {
  tab = open_tab("/")
  tab.type("Calcium in the pool", "350")
  tab.type("Stabilizer in the pool", "0")
  expect summary(tab) == ["No drain is needed", "Salt is at its target of 3,200 ppm, so add none."]
}

fn retested_with_salt(level: Str) -> BrowserTab {
  open_with([
    ("Calcium in the pool", "300"),
    ("Stabilizer in the pool", "40"),
    ("Salt in the pool", level),
  ])
}

fn expect_no_drain_and(tab: BrowserTab, advice: Str) {
  expect summary(tab) == ["No drain is needed", "{advice}"]
  expect copied_plan(tab).ends_with("\n{advice}")
}

// 2,200 ppm of 283,522 liters is 623.7 kg.
test "a pool that needs no drain is told what salt to add now" {
  tab = retested_with_salt("1,000")
  expect_no_drain_and(tab, "Add 1,375 lb of salt now (35 bags of 40 lb), to bring it to 3,200 ppm.")
  tab.click("Meters, liters")
  expect_no_drain_and(tab, "Add 624 kg of salt now (25 bags of 25 kg), to bring it to 3,200 ppm.")
}

test "a pool that needs no drain is told if its salt is over its target" {
  expect_no_drain_and(
    retested_with_salt("6,000"),
    "Salt is at 6,000 ppm, over its target of 3,200, so add none. This page plans no drains for salt.",
  )
}

// A hundredth of a ppm is 2.8 grams, which is 0.006 lb. A thousandth is too little to weigh.
test "salt that's at its target, or too near it to weigh, needs none" {
  tab = retested_with_salt("3,200")
  expect_no_drain_and(tab, "Salt is at its target of 3,200 ppm, so add none.")
  tab.type("Salt in the pool", "3,199.999")
  expect_no_drain_and(
    tab,
    "Salt is at 3,199.999 ppm, which is near enough to its target of 3,200, so add none.",
  )
  tab.type("Salt in the pool", "3,199.99")
  expect_no_drain_and(tab, "Add 0.01 lb of salt now (1 bag of 40 lb), to bring it to 3,200 ppm.")
}

test "nothing is said of salt for a freshwater pool, or for water that drains can't mend" {
  tab = retested_with_salt(each("1,000", "6,000"))
  headline = each("No drain is needed", "Partial drains won't do it")
  if headline == "No drain is needed" {
    tab.click("It's a saltwater pool")
  } else {
    tab.type("Calcium in the pool", "950")
    tab.type("Calcium target", "150")
  }

  expect summary(tab) == [headline]
  expect not tab.texts(css(".answer"))[0].lower_ascii().contains("salt")
  expect not copied_plan(tab).lower_ascii().contains("salt")
}

test "salt is only asked for when it's needed" {
  tab = open_tab("/")
  tab.type("Salt target", "800")
  expect tab.texts(css("#total-salt dd")) == ["None", "It ends at 859 ppm"]
  tab.click("It's a saltwater pool")
  expect tab.count(css("#total-salt")) == 0
}

// It holds 2,000 liters, and a drain of 7 cm takes 210 ppm of salt, which is 420 grams.
test "a spa is told of the little salt that it needs" {
  tab = open_tab("/")
  tab.click("Meters, liters")
  type_all(tab, [
    ("Length", "2"), ("Width", "1"), ("Shallow depth", "1"), ("Deep depth", "1"),
    ("Calcium in the pool", "362"), ("Stabilizer in the pool", "40"),
  ])

  expect tab.texts(css(".instruction")) == ["Lower the water 7 cm."]
  expect tab.texts(css("#total-salt dd")) == ["0.42 kg", "1 bag of 25 kg"]
  expect tab.texts(css("#salt-advice")) == [
    "The pool loses 0.42 kg of salt. Add 0.42 kg after the last refill, to bring it to 3,200 ppm.",
  ]
}

test "a mistake takes the old plan away, and leads to its field" {
  tab = open_tab("/")
  tab.type("Width", "")
  tab.type("Refill flow", "0")
  expect tab.count(css(".summary")) == 0
  expect tab.texts(css(".unfinished li"))
    == ["Width: Fill this in.", "Refill flow: Enter more than 0."]
  tab.click("Width:")
  expect tab.is_focused("Width")
}

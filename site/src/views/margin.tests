// What a safety margin does to the whole page.
import test_tabs { BrowserTab, css, open_tab }
import ./page_helpers {
  copied_lines, copied_plan, open_started, open_with, style_of, summary, warnings,
}

with test_tabs

// The sentences under the two charts, which have to be in the copy too.
fn expect_sentences(tab: BrowserTab, calcium: Str, stabilizer: Str) {
  expect tab.texts(css(".charts p")) == ["{calcium}", "{stabilizer}"]
  copied = copied_plan(tab)
  expect copied.contains("\n{calcium}\n") and copied.contains("\n{stabilizer}\n")
}

test "a margin of 10 deepens the last drain, and the totals follow" {
  tab = open_with([("Safety margin", "10")])
  expect summary(tab) == [
    "Drain and refill 4 times",
    "Lower the water 24 in for drains 1–3, and 22.5 in for drain 4.",
    "Calcium governs: it needs 4 drains, where stabilizer needs 3.",
  ]
  expect_sentences(
    tab,
    "Calcium falls from 950 to 315 ppm, which meets its aim of 315 and its target of 350.",
    "Stabilizer falls from 160 to 28 ppm, which meets its aim of 45 and its target of 50.",
  )
  expect tab.texts(css("#total-water dt + dd, #total-cost dt + dd")) == ["106,036 gal", "$689.24"]
  expect tab.has_text(
    css("#salt-advice"),
    "Add 1,549 lb after the last refill, to bring it to 3,200 ppm.",
  )

  tab.click("Meters, liters")
  expect tab.value("Safety margin") == "10"
  expect summary(tab)[1] == "Lower the water 60.96 cm for drains 1–3, and 57 cm for drain 4."
}

test "a margin leaves the targets, and the charts' lines and colors, as they were" {
  tab = open_with([("Safety margin", "15")])
  expect tab.value("Calcium target") == "350"
  expect tab.texts(css(".target-key")) == ["Target 350 ppm", "Target 50 ppm"]
  expect style_of(tab, "#chart-calcium .target", "bottom") == "36.8%"
  expect tab.texts(css("#chart-calcium ol b")) == ["950", "674", "496", "383", "310", "297"]
  expect tab.texts(css("#chart-calcium .over b")) == ["950", "674", "496", "383"]
}

test "an aim is rounded down, and is met in either style" {
  tab = open_with([("Safety margin", "5")])
  expect summary(tab)[1] == "Lower the water 24 in for drains 1–3, and 17 in for drain 4."
  expect_sentences(
    tab,
    "Calcium falls from 950 to 331 ppm, which meets its aim of 332 and its target of 350.",
    "Stabilizer falls from 160 to 32 ppm, which meets its aim of 47 and its target of 50.",
  )

  tab.click("Equal drains")
  expect summary(tab)[..2] == ["Drain and refill 4 times", "Lower the water 22.5 in each time."]
  expect tab.texts(css("#chart-calcium ol b")).last() == "329"
}

test "a margin of 15 takes a fifth drain, and the timetable follows" {
  tab = open_started([("Safety margin", "15")])
  expect summary(tab) == [
    "Drain and refill 5 times",
    "Lower the water 24 in for drains 1–4, and 6.5 in for drain 5.",
    "Calcium governs: it needs 5 drains, where stabilizer needs 4.",
  ]
  expect tab.texts(css("#reopening h3")) == ["The pool reopens Tue 18 May 2027 at 16:31"]
  expect tab.texts(css("#reopening dt + dd"))[0] == "16 days"
}

test "a margin can change which reading governs" {
  tab = open_with([
    ("Safety margin", "0"),
    ("Calcium in the pool", "500"),
    ("Stabilizer in the pool", "100"),
  ])
  reason = "both readings need 2 drains, but it needs more of the water replaced."
  expect summary(tab)[1..]
    == ["Lower the water 24 in for drain 1, and 15 in for drain 2.", "Stabilizer governs: {reason}"]
  tab.type("Safety margin", "10")
  expect summary(tab)[1..]
    == ["Lower the water 24 in for drain 1, and 23 in for drain 2.", "Calcium governs: {reason}"]
  expect tab.texts(css("#chart-calcium .badge")) == ["Governs", "Reaches its target"]
}

test "a pool that's within both targets needs no drain, and has no aim" {
  tab = open_with([
    ("Safety margin", "10"),
    ("Calcium in the pool", "340"),
    ("Stabilizer in the pool", "50"),
  ])
  expect summary(tab)[0] == "No drain is needed"
  expect_sentences(
    tab,
    "Calcium is at 340 ppm, which is within its target of 350.",
    "Stabilizer is at 50 ppm, which is within its target of 50.",
  )
}

test "a reading that's within its target has no aim while the other is drained" {
  tab = open_with([
    ("Safety margin", "10"),
    ("Calcium in the pool", "350"),
    ("Calcium in tap water", "300"),
    ("Stabilizer in the pool", "55"),
  ])
  expect summary(tab)[..2] == ["Drain and refill once", "Lower the water 12.5 in."]
  expect_sentences(
    tab,
    "Calcium goes from 350 to 341 ppm, and stays within its target of 350.",
    "Stabilizer falls from 55 to 45 ppm, which meets its aim of 45 and its target of 50.",
  )
  expect tab.count(css(".answer .alert")) == 0
}

test "a margin of 0, or a blank, names no aim" {
  tab = open_with([("Safety margin", each("0", ""))])
  expect summary(tab)[1] == "Lower the water 24 in for drains 1–3, and 11 in for drain 4."
  expect not tab.texts(css(".answer"))[0].contains("aim") and not copied_plan(tab).contains("aim")
}

test "an aim that's below the tap water's level isn't promised, and its target is still met" {
  tab = open_started([("Safety margin", "10"), ("Calcium in tap water", "330")])
  expect summary(tab)[1] == "Lower the water 24 in for drains 1–7, and 18.5 in for drain 8."
  expect_sentences(
    tab,
    "Calcium falls from 950 to 350 ppm, which meets its target of 350, but not its aim of 315, because the tap water itself has 330.",
    "Stabilizer falls from 160 to 6 ppm, which meets its aim of 45 and its target of 50.",
  )
  expect tab.count(css(".answer .alert")) == 0
  expect not tab.texts(css("#reopening h3"))[0].contains("target")
}

test "an aim that's out of reach is given its own reason" {
  tab = open_with([("Safety margin", "10"), ("Deepest safe drain", "2")])
  expect tab.texts(css("#chart-calcium p")) == [
    "Calcium falls from 950 to 350 ppm, which meets its target of 350, but not its aim of 315, because that would take more than 50 drains within your limit.",
  ]

  tab.type("Deepest safe drain", "24")
  tab.type("Stabilizer target", "1")
  expect tab.texts(css("#chart-stabilizer p")) == [
    "Stabilizer falls from 160 to 1 ppm, which meets its target of 1, but not its aim of 0, because each drain leaves some behind.",
  ]
}

test "a target that's out of reach keeps its warning, and its aim is named too" {
  tab = open_started([("Safety margin", "10"), ("Calcium in tap water", "400")])
  warning = "Calcium can't reach 350 ppm by partial drains, because the tap water itself has 400. Choose a target above 400, or refill with purer water."
  expect warnings(tab) == [warning] and copied_plan(tab).contains(warning)
  expect_sentences(
    tab,
    "Calcium is left at 555 ppm, over its aim of 315 and its target of 350.",
    "Stabilizer falls from 160 to 45 ppm, which meets its aim of 45 and its target of 50.",
  )
  expect tab.texts(css("#reopening h3"))[0].ends_with(", but calcium is still over its target")
}

fn open_with_hard_tap_water(calcium: Str, tap: Str, stabilizer: Str) -> BrowserTab {
  open_with([
    ("Safety margin", "10"),
    ("Calcium in the pool", calcium),
    ("Calcium in tap water", tap),
    ("Stabilizer in the pool", stabilizer),
  ])
}

test "an aim is given up if its extra water would push the other reading over its target" {
  tab = open_with_hard_tap_water("340", "390", "60")
  expect summary(tab)[..2] == ["Drain and refill once", "Lower the water 11.5 in."]
  expect_sentences(
    tab,
    "Calcium goes from 340 to 349 ppm, and stays within its target of 350.",
    "Stabilizer falls from 60 to 50 ppm, which meets its target of 50. Its aim of 45 is given up to keep calcium within its target of 350.",
  )
  expect warnings(tab) == []
}

test "an aim is given up in meters and liters too, and the salt follows" {
  tab = open_with_hard_tap_water("340", "390", "60")
  tab.click("Meters, liters")
  expect summary(tab)[..2] == ["Drain and refill once", "Lower the water 29 cm."]
  expect tab.texts(css("#total-salt dd")) == ["145 kg", "6 bags of 25 kg"]
  expect_sentences(
    tab,
    "Calcium goes from 340 to 349 ppm, and stays within its target of 350.",
    "Stabilizer falls from 60 to 50 ppm, which meets its target of 50. Its aim of 45 is given up to keep calcium within its target of 350.",
  )
  expect warnings(tab) == []
}

test "an aim is kept if the other reading ends over its target either way" {
  tab = open_with_hard_tap_water("340", "450", "60")
  expect summary(tab)[..2] == ["Drain and refill once", "Lower the water 17 in."]
  expect tab.texts(css("#chart-stabilizer p"))
    == ["Stabilizer falls from 60 to 45 ppm, which meets its aim of 45 and its target of 50."]
  expect warnings(tab) == [
    "Calcium rises from 340 to 369 ppm, past its target of 350, because the tap water has 450. Refill with purer water to avoid that.",
  ]
}

test "a margin of 10 gives way in either style, where one of 2 doesn't have to" {
  tab = open_with_hard_tap_water("300", "400", "95")
  expect summary(tab)[1] == "Lower the water 24 in for drain 1, and 12 in for drain 2."
  expect tab.texts(css("#chart-calcium ol b")).last() == "348"
  tab.click("Equal drains")
  expect summary(tab)[..2] == ["Drain and refill twice", "Lower the water 18.5 in each time."]
  expect tab.texts(css("#chart-calcium ol b")).last() == "348"

  tab.click("Shorter last drain")
  tab.type("Safety margin", "2")
  expect summary(tab)[1] == "Lower the water 24 in for drain 1, and 13 in for drain 2."
  expect_sentences(
    tab,
    "Calcium goes from 300 to 349 ppm, and stays within its target of 350.",
    "Stabilizer falls from 95 to 49 ppm, which meets its aim of 49 and its target of 50.",
  )
}

// Calcium's aim would take a second drain, and leave stabilizer at 52.
test "calcium's aim is given up for stabilizer too, and the timetable follows" {
  tab = open_started([
    ("Safety margin", "10"),
    ("Calcium in the pool", "400"),
    ("Stabilizer in the pool", "45"),
    ("Stabilizer in tap water", "62"),
  ])
  expect summary(tab) == [
    "Drain and refill once",
    "Lower the water 15.5 in.",
    "Calcium governs: stabilizer isn't over its target today.",
  ]
  expect_sentences(
    tab,
    "Calcium falls from 400 to 349 ppm, which meets its target of 350. Its aim of 315 is given up to keep stabilizer within its target of 50.",
    "Stabilizer goes from 45 to 49 ppm, and stays within its target of 50.",
  )
  expect warnings(tab) == [] and tab.count(css("#steps tbody tr")) == 1
  expect not tab.texts(css("#reopening h3"))[0].contains("target")
}

test "a margin doesn't give way for salt, even if its extra water takes salt over its target" {
  tab = open_with([
    ("Calcium in the pool", "400"),
    ("Stabilizer in the pool", "50"),
    ("Salt in the pool", "3,000"),
    ("Salt in tap water", "3,800"),
  ])
  expect summary(tab)[..2] == ["Drain and refill once", "Lower the water 15.5 in."]
  expect tab.texts(css("#total-salt dd")) == ["8.9 lb", "1 bag of 40 lb"]

  tab.type("Safety margin", "10")
  expect summary(tab)[1] == "Lower the water 24 in for drain 1, and 3 in for drain 2."
  expect tab.has_text(css("#chart-calcium p"), "meets its aim of 315 and") and warnings(tab) == []
  advice = "The pool loses 0 lb of salt. It ends at 3,311 ppm, which is over its target of 3,200, so add none."
  expect tab.texts(css("#salt-advice")) == [advice] and copied_lines(tab).has(advice)
}

import test_tabs { css, open_tab, wait }
import ./views/page_helpers { open_with, summary, type_all }

with test_tabs

test "README.md's example runs as shown" {
  tab = open_with([
    ("Deepest safe drain", "18"),
    ("Calcium in the pool", "600"),
    ("Stabilizer in the pool", "90"),
  ])
  expect summary(tab) == [
    "Drain and refill 3 times",
    "Lower the water 18 in for drains 1–2, and 16.5 in for drain 3.",
    "Calcium governs: it needs 3 drains, where stabilizer needs 2.",
  ]
  expect tab.texts(css(".totals dt + dd")) == ["58,909 gal", "49 h 6 min", "$382.91", "1,122 lb"]
  tab.type("Start date", "2027-05-03")
  expect tab.texts(css("#reopening h3")) == ["The pool reopens Tue 11 May 2027 at 8:00"]
}

test "on a phone, the page fits and a button leads from the form to the plan" {
  tab = open_tab("/")
  tab.resize(340, 700)
  tab.type("Deepest safe drain", "1.8")
  expect tab.texts(css(".jump > *")) == ["Drain and refill 43 times", "A target is missed ↓"]
  tab.type("Deepest safe drain", "2")
  expect tab.texts(css(".jump > *")) == ["Drain and refill 50 times", "See the plan ↓"]
  expect not tab.overflows_horizontally(css("html"))
  tab.click(css(".jump"))
  wait(1s)
  expect tab.is_focused(css("#plan")) and 0.0 <= tab.bounding_box(css(".summary")).y < 200.0
}

test "the largest pool, price and levels can all be shown" {
  set_time_limit(120s)
  tab = open_tab("/")
  tab.click("L-shape")
  type_all(tab, [("Wing length", "500"), ("Wing width", "500"), ("Wing depth", "50")])
  tab.click(each("L-shape", "Oval or circle"))
  type_all(tab, [
    ("Length", "500"), ("Width", "500"), ("Deep depth", "50"), ("Deepest safe drain", "150"),
  ])

  for label in ["Calcium in the pool", "Salt in the pool", "Salt target"] {
    tab.type(label, "50,000")
  }

  tab.type("Calcium target", "180.1")
  tab.type("Water price", "1000")
  tab.type("Refill flow", "0.000001")
  expect tab.count(css(".totals dt")) == 4 and tab.count(css(".badge.success")) == 2
  expect not tab.overflows_horizontally(css("html"))
}

test "the largest pool and levels can be planned with the largest margin" {
  set_time_limit(120s)
  tab = open_tab("/")
  tab.click("Oval or circle")
  type_all(tab, [
    ("Length", "500"), ("Width", "500"), ("Shallow depth", "50"), ("Deep depth", "50"),
    ("Deepest safe drain", "3.5"), ("Calcium in the pool", "50,000"),
    ("Calcium target", "49,999.999999"), ("Stabilizer in the pool", "40"), ("Safety margin", "25"),
  ])

  // Each drain keeps 596.5/600 of the water, so 49 of them leave 37,583 ppm.
  expect tab.texts(css(".summary h2")) == ["Drain and refill 50 times"]
  expect tab.has_text(css("#chart-calcium p"), "meets its aim of 37,499 and")
}

test "the longest timetables can be shown" {
  set_time_limit(120s)
  tab = open_with([
    ("Deepest safe drain", "2"), ("Mixing time", "144"), ("Start date", "2027-05-03"),
    ("Reopen by", "2028-12-31"),
  ])

  // Each of the 50 drains takes a week.
  expect tab.texts(css("#reopening dt + dd"))[0] == "351 days"
  expect tab.count(css("#steps .chore")) == 200
  tab.type("Refill flow", "0.000001")
  expect tab.is_visible("The pool would be closed for more than 366 days.")
}

test "two tabs that take turns keep each other's entries" {
  (first, second) = (open_tab("/"), open_tab("/"))
  first.type("Width", "15")
  second.type("Water price", "13")
  wait(1s)
  expect first.texts(css("#total-cost dt + dd")) == ["$605.36"]
    and first.value("Water price") == "13"
  expect second.texts(css("#total-water dt + dd")) == ["46,566 gal"]
}

test "undoing a reset keeps what has been entered since, in this tab or another" {
  (first, second) = (open_tab("/"), open_tab("/"))
  first.type("Width", "15")
  first.click("Reset")
  first.type("Refill flow", "9")
  wait(1s)
  second.type("Deepest safe drain", "12")
  second.click("L-shape")
  wait(1s)
  first.click("Undo")
  wait(1s)
  for tab in [first, second] {
    expect [tab.value("Width"), tab.value("Refill flow"), tab.value("Deepest safe drain")]
      == ["15", "9", "12"]
    expect tab.is_visible("Wing length")
  }
}

// The example as an L, as it was saved by a page that didn't ask for the wing's depth.
const ell_with_no_wing_depth: List<Text> = [
  `{"units":"us","outline":"ell","has_salt":true,"style":"least_water","entries":[`,
  `["length",{"text":"60","units":"us"}],["width",{"text":"30","units":"us"}],`,
  `["wing_length",{"text":"20","units":"us"}],["wing_width",{"text":"15","units":"us"}],`,
  `["shallow",{"text":"3.5","units":"us"}],["deep",{"text":"8","units":"us"}],`,
  `["shelf",{"text":"20","units":"us"}],["slope",{"text":"25","units":"us"}],`,
  `["calcium_now",{"text":"950","units":"us"}],["calcium_tap",{"text":"180","units":"us"}],`,
  `["calcium_target",{"text":"350","units":"us"}],["stabilizer_now",{"text":"160","units":"us"}],`,
  `["stabilizer_tap",{"text":"0","units":"us"}],["stabilizer_target",{"text":"50","units":"us"}],`,
  `["salt_now",{"text":"3,200","units":"us"}],["salt_tap",{"text":"200","units":"us"}],`,
  `["salt_target",{"text":"3,200","units":"us"}],["limit",{"text":"24","units":"us"}],`,
  `["flow",{"text":"20","units":"us"}],["price",{"text":"6.50","units":"us"}]]}`,
]

test "a form that was saved with no wing depth opens with the same plan" {
  tab = open_tab("/")
  tab.store(:local, "pool-worksheet", ell_with_no_wing_depth.join(""))
  tab.reload()
  expect tab.value("Wing depth") == "" and tab.texts(css(".holds b")) == ["82,753 gal"]
  expect tab.texts(css(".instruction"))
    == ["Lower the water 24 in for drains 1–3, and 5 in for drain 4."]
  tab.click("Rectangle")
  expect tab.is_visible("This pool is an example")
}

test "a form that was saved before the timetable has none, and the example's entries for one" {
  tab = open_tab("/")
  tab.store(:local, "pool-worksheet", ell_with_no_wing_depth.join("").replace(`"ell"`, `"oval"`))
  tab.reload()
  expect tab.texts(css(".holds b")) == ["58,362 gal"]
  tab.click("Rectangle")
  expect tab.texts(css(".instruction"))
    == ["Lower the water 24 in for drains 1–3, and 11 in for drain 4."]
  expect tab.count(css("#reopening")) == 0 and tab.is_disabled("Reset")
  tab.type("Start date", "2027-05-03")
  expect tab.is_visible("The pool reopens Mon 17 May 2027 at 8:00")
}

test "a form that was saved before the margin has a margin of 0, until one is typed" {
  tab = open_tab("/")
  saved = ell_with_no_wing_depth.join("").replace(`"ell"`, `"rectangle"`).replace("6.50", "7")
  tab.store(:local, "pool-worksheet", saved)
  tab.reload()
  expect tab.value("Water price") == "7" and tab.value("Safety margin") == "0"
  expect tab.texts(css(".instruction"))
    == ["Lower the water 24 in for drains 1–3, and 11 in for drain 4."]
  expect not tab.texts(css(".answer"))[0].contains("aim")
  tab.type("Safety margin", "10")
  expect tab.texts(css(".instruction"))
    == ["Lower the water 24 in for drains 1–3, and 22.5 in for drain 4."]
}

test "damaged storage gives way to the example" {
  tab = open_tab("/")
  tab.type("Width", "15")
  tab.store(:local, "pool-worksheet", "not JSON")
  tab.reload()
  expect tab.is_visible("This pool is an example")
}

test "random use doesn't break the page" {
  set_time_limit(120s)
  open_tab("/").run_random_steps(60)
}

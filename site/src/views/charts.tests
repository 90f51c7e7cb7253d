import test_tabs { css, open_tab }
import ./page_helpers { style_of }

with test_tabs

// A drain of 24 in keeps 57/89 of the example's water, and one of 11 in keeps 223/267.
test "each chart has a bar for today and for each refill" {
  tab = open_tab("/")
  expect tab.texts(css("#chart-calcium ol b")) == ["950", "674", "496", "383", "349"]
  expect tab.texts(css("#chart-stabilizer ol b")) == ["160", "103", "66", "43", "36"]
  expect tab.texts(css("#chart-stabilizer .over small")) == ["Today", "Refill 1", "Refill 2"]
  expect tab.texts(css("#chart-calcium .badge")) == ["Governs", "Reaches its target"]
  expect tab.texts(css("#chart-stabilizer .badge")) == ["Reaches its target"]
  expect tab.is_visible("Calcium falls from 950 to 349 ppm, which meets its target of 350.")
}

test "the bars, the target and the tap water share one scale" {
  tab = open_tab("/")
  expect style_of(tab, "#chart-calcium ol li:nth-child(2)", "height") == "70.8%"
  expect style_of(tab, "#chart-calcium .target", "bottom") == "36.8%"
  expect style_of(tab, "#chart-calcium .tap", "height") == "18.9%"
  expect tab.texts(css("#chart-calcium .legend li")) == ["Target 350 ppm", "Tap water 180 ppm"]
}

test "a level a hair above the tap water's isn't rounded down onto its target" {
  tab = open_tab("/")
  tab.type("Calcium in the pool", "181")
  tab.type("Calcium target", "180")
  expect tab.texts(css("#chart-calcium ol b")) == ["181", "181", "181", "181"]
  expect tab.texts(css("#chart-calcium .badge")) == ["Out of reach"]
  expect tab.is_visible("Calcium is left at 181 ppm.")
}

test "a level that's typed with many decimals isn't shown as its target, or as the tap water's" {
  tab = open_tab("/")
  tab.type("Calcium target", "180.0004")
  expect tab.texts(css("#chart-calcium .legend li")) == ["Target 180.0004 ppm", "Tap water 180 ppm"]
  expect tab.is_visible(
    "Calcium falls from 950 to 180.0004 ppm, which meets its target of 180.0004."
  )

  tab.type("Calcium in the pool", "350.000001")
  tab.type("Calcium target", "350")
  expect tab.texts(css("#chart-calcium .over b")) == ["350.000001"]
}

test "a reading that's on target already is still diluted for the other's sake" {
  tab = open_tab("/")
  tab.type("Stabilizer target", "200")
  expect tab.is_visible("Stabilizer goes from 160 to 36 ppm, and stays within its target of 200.")
}

test "a pool with no stabilizer at all still has a chart" {
  tab = open_tab("/")
  tab.type("Stabilizer in the pool", "0")
  tab.type("Stabilizer target", "0")
  expect tab.texts(css("#chart-stabilizer .badge")) == ["Already on target"]
  expect tab.is_visible("Stabilizer is at 0 ppm, which is within its target of 0.")
}

test "a bar that's exactly on target isn't colored as over it, until hard water raises it" {
  tab = open_tab("/")
  tab.type("Calcium in the pool", "350")
  tab.type("Calcium in tap water", "500")
  expect tab.texts(css("#chart-calcium .over small")) == ["Refill 1", "Refill 2", "Refill 3"]
  expect tab.texts(css("#chart-calcium .badge")) == ["Ends over its target"]
  expect tab.count(css("#chart-calcium .badge.danger")) == 1
}

import test_tabs { BrowserTab, css, open_tab }
import ./page_helpers { style_of }

with test_tabs

fn top_and_left(tab: BrowserTab, selector: Str) -> (Text, Text) {
  (style_of(tab, selector, "top"), style_of(tab, selector, "left"))
}

test "the floor is drawn from the pool's measurements" {
  tab = open_tab("/")
  expect tab.attribute(css(".walls polyline"), "points")
    == "0,0 0,43.75 33.33,43.75 75,100 100,100 100,0"
  expect style_of(tab, ".tiles", "clip-path").contains("43.75%, 33.33% 43.75%, 75% 100%")
  expect tab.texts(css(".floor li"))
    == ["3.5 ft deep for 20 ft", "3.5 ft → 8 ft for 25 ft", "8 ft deep for 15 ft"]
  expect style_of(tab, ".floor li:last-child", "flex-grow") == "25"

  tab.type("Shallow depth", "8")
  expect tab.attribute(css(".walls polyline"), "points") == "0,0 0,100 0,100 0,100 100,100 100,0"
  expect tab.texts(css(".floor li")) == ["8 ft deep for 60 ft"]
}

test "each waterline and the limit are drawn at their own depths" {
  tab = open_tab("/")
  expect tab.texts(css(".waterline")) == ["Drains 1–3: 24 in", "Drain 4: 11 in"]
  expect top_and_left(tab, ".waterline:not(.shorter)") == ("25%", "0%")
  expect top_and_left(tab, ".waterline.shorter") == ("11.46%", "0%")

  tab.click("Equal drains")
  expect tab.texts(css(".waterline, .limit")) == ["Drains 1–4: 21 in", "Limit: 24 in"]
  expect top_and_left(tab, ".waterline") == ("21.88%", "0%")
  expect style_of(tab, ".limit", "top") == "25%"
}

test "the labels are in the chosen units" {
  tab = open_tab("/")
  tab.click("Meters, liters")
  expect tab.texts(css(".waterline, .limit"))
    == ["Drains 1–3: 60.96 cm", "Drain 4: 28 cm", "Limit: 60.96 cm"]
  expect tab.texts(css(".floor li:last-child")) == ["2.438 m deep for 4.572 m"]
}

test "a waterline below the shallow floor starts where it meets the slope" {
  tab = open_tab("/")
  tab.type("Deepest safe drain", "72")

  // At most 2,210.6 cubic feet may stay. A drop of 58.5 in leaves 2,220, and one of 59 leaves
  // 2,180.
  expect tab.texts(css(".waterline")) == ["Drain 1: 59 in"]
  expect top_and_left(tab, ".waterline") == ("61.46%", "46.45%")
}

test "a waterline that's level with the shallow floor starts at the top of the slope" {
  tab = open_tab("/")
  tab.type("Deepest safe drain", "42")
  expect top_and_left(tab, ".waterline:not(.shorter)") == ("43.75%", "33.33%")
}

test "a wing's floor is marked to scale, unless it's level with the shallow end's" {
  tab = open_tab("/")
  tab.click("L-shape")
  expect tab.count(css(".wing")) == 0
  tab.type("Wing depth", "3'6")
  expect tab.count(css(".wing")) == 0
  tab.type("Wing depth", "1.5")
  expect tab.texts(css(".wing")) == ["Wing floor: 1.5 ft deep"]
  expect style_of(tab, ".wing", "top") == "18.75%"
  tab.click("Meters, liters")
  expect tab.texts(css(".wing")) == ["Wing floor: 0.457 m deep"]
  tab.click("Rectangle")
  expect tab.count(css(".wing")) == 0
}

test "a wing that's deeper than the deep end sets the scale of the whole picture" {
  tab = open_tab("/")
  tab.click("L-shape")
  tab.type("Wing depth", "12")
  expect tab.texts(css(".holds b")) == ["101,829 gal"]
  expect tab.texts(css(".waterline")) == ["Drains 1–4: 24 in", "Drain 5: 3 in"]
  expect style_of(tab, ".wing", "top") == "100%"
  expect tab.attribute(css(".walls polyline"), "points")
    == "0,0 0,29.17 33.33,29.17 75,66.67 100,66.67 100,0"
  expect style_of(tab, ".tiles", "clip-path").contains("75% 66.67%, 100% 66.67%")
  expect [".waterline:not(.shorter)", ".limit", ".water"].map(it => style_of(tab, it, "top"))
    == ["16.67%", "16.67%", "16.67%"]
}

// The edges of an element: left, top, right and bottom.
fn edges(tab: BrowserTab, selector: Str) -> (F64, F64, F64, F64) {
  box = tab.bounding_box(css(selector))
  (box.x, box.y, box.x + box.width, box.y + box.height)
}

test "the wing's label is inside the picture and clear of the others, on a phone too" {
  set_time_limit(120s)
  tab = open_tab("/")
  tab.resize(each(320, 1280), 800)
  tab.click("L-shape")
  tab.click("Meters, liters")
  for limit in ["5.125", "60.96", "243"] {
    tab.type("Deepest safe drain", limit)
    for depth in ["0", "0.457", "0.7", "2.437", "15.239"] {
      tab.type("Wing depth", depth)
      (left, top, right, bottom) = edges(tab, ".wing span")
      scene = edges(tab, ".scene")
      expect scene.0 <= left and scene.1 <= top and right <= scene.2 and bottom <= scene.3

      labels = [".limit span", ".waterline:not(.shorter) span", ".shorter span", ".floor"]
      for label in labels.filter(it => tab.count(css(it)) > 0) {
        other = edges(tab, label)
        is_clear = right <= other.0 or bottom <= other.1 or other.2 <= left or other.3 <= top
        expect (limit, depth, label, is_clear) == (limit, depth, label, true)
      }
    }
  }
}

import test_tabs { BrowserTab, css, open_tab, wait }
import ./page_helpers { style_of }

with test_tabs

fn caption(tab: BrowserTab) -> List<Text> { tab.texts(css("figcaption p > *")) }

test "the slider shows each drain and each refill" {
  tab = open_tab("/")
  expect caption(tab) == ["Drain 1", "Pump out 26,930 gal, which is 36% of the pool."]
  expect style_of(tab, ".water", "top") == "25%" and style_of(tab, ".cloud", "opacity") == "1"

  tab.type("Stage", "4")
  expect caption(tab) == [
    "Refill 2",
    "It takes 22 h 27 min and $175.04, and leaves calcium at 496 ppm and stabilizer at 66 ppm.",
  ]

  tab.type("Stage", "7")
  expect caption(tab) == ["Drain 4", "Pump out 12,343 gal, which is 16% of the pool."]
  expect style_of(tab, ".water", "top") == "11.46%"

  tab.type("Stage", "8")
  expect caption(tab) == [
    "Refill 4",
    "It takes 10 h 18 min and $80.23, and leaves calcium at 349 ppm and stabilizer at 36 ppm.",
  ]
  expect style_of(tab, ".water", "top") == "0%" and style_of(tab, ".cloud", "opacity") == "0"
}

test "Play goes to the end and stops, and the next time starts from today" {
  tab = open_tab("/")
  tab.click("Play")
  expect caption(tab)[0] == "Refill 1"
  wait(20s)
  expect caption(tab)[0] == "Refill 4"
  tab.click("Play")
  expect caption(tab) == ["Today", "The pool has calcium at 950 ppm and stabilizer at 160 ppm."]
}

test "Pause and the slider each stop it" {
  tab = open_tab("/")
  tab.click("Play")
  wait(2s)
  tab.click("Pause")
  wait(20s)
  expect caption(tab)[0] == "Drain 2"
  tab.click("Play")
  tab.type("Stage", "1")
  wait(20s)
  expect caption(tab)[0] == "Drain 1"
}

test "the plan may shrink, or go altogether, while it's playing" {
  tab = open_tab("/")
  tab.type("Stage", "6")
  tab.click("Play")
  tab.type("Deepest safe drain", "72")
  expect caption(tab)[0] == "Refill 1"
  tab.type("Deepest safe drain", "1")
  wait(20s)
  expect caption(tab)[0] == "Today"
  tab.type("Deepest safe drain", "24")
  expect tab.is_visible("Play")
}

test "the slider and the caption agree after the plan has shrunk and grown again" {
  tab = open_tab("/")
  tab.type("Stage", "7")
  tab.type("Deepest safe drain", "72")
  tab.type("Deepest safe drain", "24")
  expect tab.value("Stage") == "7" and caption(tab)[0] == "Drain 4"
}

import test_tabs { css, open_tab, wait }

with test_tabs

test "each shape holds what geometry says" {
  tab = open_tab("/")

  // 30 × (20 × 3.5 + 25 × 5.75 + 15 × 8) is 10,012.5 cubic feet, and the wing has 1,050 more.
  expect tab.texts(css(".holds b")) == ["74,899 gal"]
  tab.click("L-shape")
  expect tab.texts(css(".holds b")) == ["82,753 gal"]

  // With a level floor, these are 8 × (900 + 225π) and 8 × 450π cubic feet.
  tab.type("Shallow depth", "8")
  expect tab.is_disabled("Slope length")
  tab.click("Round ends")
  expect tab.texts(css(".holds b")) == ["96,161 gal"]
  tab.click("Oval or circle")
  expect tab.texts(css(".holds b")) == ["84,603 gal"]
}

test "only an L is asked for its wing's depth, which starts blank" {
  tab = open_tab("/")
  expect not tab.is_visible("Wing depth")
  tab.click("L-shape")
  expect tab.value("Wing depth") == "" and not tab.is_disabled("Wing depth")
  expect tab.has_text(css("#note-wing_depth"), "blank if it's as deep as the shallow end")
}

test "a wing's depth that can't be used stops the plan of an L, and no other" {
  tab = open_tab("/")
  tab.click("L-shape")
  (text, reason) = each(("abc", "Enter a number."), ("51", "Enter at most 50 ft."))
  tab.type("Wing depth", text)
  expect tab.texts(css(".unfinished li")) == ["Wing depth: {reason}"]
  tab.click("Rectangle")
  expect tab.texts(css(".instruction"))
    == ["Lower the water 24 in for drains 1–3, and 11 in for drain 4."]
}

test "Undo brings back a wing's depth, even after a change of units" {
  tab = open_tab("/")
  tab.click("L-shape")
  tab.type("Wing depth", "8")
  tab.click("Reset")
  tab.click("Meters, liters")
  expect tab.is_disabled("Reset")
  tab.click("Undo")
  expect tab.value("Wing depth") == "2.438"
}

test "each field names the unit that it's read in" {
  tab = open_tab("/")
  tab.click("L-shape")

  // The nine measurements come first, and then the limit, the margin, the flow, the price, the
  // pump's flow and the mixing time.
  expect tab.texts(css(".input span")).join(" ")
    == "ft ft ft ft ft ft ft ft ft in % gal/min $/1,000 gal gal/min hours"
  tab.click("Meters, liters")
  expect tab.texts(css(".input span")).join(" ") == "m m m m m m m m m cm % L/min $/m³ L/min hours"
}

test "each reading's field is in the column that its heading names" {
  tab = open_tab("/")
  expect tab.texts(css(".readings > span")) == ["In ppm", "Pool", "Tap water", "Target"]
  expect tab.texts(css(".readings > b")) == ["Calcium", "Stabilizer", "Salt"]
  for row, name in ["Calcium", "Stabilizer", "Salt"] {
    for column, heading in ["in the pool", "in tap water", "target"] {
      input = css(".readings input:nth-of-type({3 * row + column + 1})")
      expect tab.attribute(input, "aria-label") == "{name} {heading}"
    }
  }
}

test "a mistake stays as it was typed, with its reason, until it's corrected" {
  tab = open_tab("/")
  tab.type("Width", "wide")
  tab.type("Calcium target", "")
  expect tab.value("Width") == "wide" and tab.attribute("Width", "aria-invalid") == "true"
  expect tab.texts(css("small.danger")) == ["Enter a number.", "Calcium target: Fill this in."]
  tab.type("Width", "30'")
  tab.type("Calcium target", "400")
  expect tab.count(css("small.danger")) == 0
}

test "changing units and back loses nothing" {
  tab = open_tab("/")
  tab.type("Shallow depth", "3'6\"")
  tab.click("Meters, liters")
  expect tab.value("Shallow depth") == "1.066" and tab.texts(css("#unit-shallow")) == ["m"]
  expect tab.texts(css(".holds b")) == ["283,522 L"]
  tab.type("Width", "10")
  tab.click("Feet, gallons")
  expect tab.value("Shallow depth") == "3'6\"" and tab.value("Width") == "32.808"
}

test "feet and inches that were typed among meters are read once the units are feet" {
  tab = open_tab("/")
  tab.click("Meters, liters")
  tab.type("Shallow depth", "3'6")
  expect tab.texts(css("small.danger")) == ["Enter a number."]
  tab.click("Feet, gallons")
  expect tab.count(css("small.danger")) == 0 and tab.texts(css(".holds b")) == ["74,899 gal"]
  tab.click("Meters, liters")
  expect tab.value("Shallow depth") == "1.066"
}

test "a length that's too long in meters still looks too long in feet" {
  tab = open_tab("/")
  tab.click("Meters, liters")
  tab.type("Length", "200")
  tab.click("Feet, gallons")
  expect tab.value("Length") == "656.167"
  expect tab.texts(css("small.danger")) == ["Enter at most 500 ft."]
}

test "Reset brings back the example, and Undo brings back what was typed" {
  tab = open_tab("/")
  tab.type("Width", "15")
  expect tab.is_visible("The plan for your 37,449 gal")
  tab.click("Reset")
  expect tab.value("Width") == "30" and tab.is_disabled("Reset")
  expect tab.is_visible("This pool is an example")
  tab.click("Undo")
  tab.reload()
  expect tab.value("Width") == "15"
}

test "Undo is offered for 10 seconds" {
  tab = open_tab("/")
  tab.type("Width", "15")
  tab.click("Reset")
  wait(9s)
  expect tab.is_visible("Undo")
  wait(2s)
  expect not tab.is_visible("Undo") and tab.value("Width") == "30"
}

test "a shape alone can be reset, and brought back" {
  tab = open_tab("/")
  tab.click("Oval or circle")
  expect not tab.is_disabled("Reset")
  expect tab.texts(css(".topline p")) == ["The plan for your 58,362 gal"]
  tab.click("Reset")
  expect tab.attribute("Rectangle", "aria-pressed") == "true" and tab.is_disabled("Reset")
  tab.click("Undo")
  expect tab.attribute("Oval or circle", "aria-pressed") == "true"
}

test "Reset is enabled, and the pool isn't called an example, after any choice but the units" {
  tab = open_tab("/")
  choice = each("Meters, liters", "L-shape", "Equal drains", "It's a saltwater pool")
  tab.click(choice)
  expect tab.is_disabled("Reset") == (choice == "Meters, liters")
  expect tab.is_visible("This pool is an example") == tab.is_disabled("Reset")
}

test "a margin alone can be reset, brought back and saved" {
  tab = open_tab("/")
  expect tab.value("Safety margin") == "0"
  tab.type("Safety margin", "10")
  tab.click("Reset")
  expect tab.value("Safety margin") == "0" and tab.is_disabled("Reset")
  tab.click("Undo")
  tab.reload()
  expect tab.value("Safety margin") == "10" and not tab.is_disabled("Reset")
}

test "a margin that can't be used takes the plan away, with a reason" {
  tab = open_tab("/")
  for (text, reason) in [
    ("26", "Enter at most 25%."),
    ("-1", "This can't be negative."),
    ("abc", "Enter a number."),
  ] {
    tab.type("Safety margin", text)
    expect tab.texts(css(".unfinished li")) == ["Safety margin: {reason}"]
    expect tab.texts(css("small.danger")) == [reason] and tab.count(css(".summary")) == 0
  }

  tab.click("Safety margin:")
  expect tab.is_focused("Safety margin")

  // Five drains leave 262.97 ppm of calcium, and its aim is 262.
  tab.type("Safety margin", "25")
  expect tab.texts(css(".summary h2")) == ["Drain and refill 6 times"]
}

test "Reset keeps the units" {
  tab = open_tab("/")
  tab.click("Meters, liters")
  tab.type("Width", "5")
  tab.click("Reset")
  expect tab.value("Width") == "9.144"
}

test "a half-filled form survives a reload, and shows in another tab" {
  tab = open_tab("/")
  tab.type("Length", "75")
  tab.type("Width", "")
  tab.click("It's a saltwater pool")
  tab.reload()
  expect tab.value("Length") == "75" and tab.value("Width") == ""
  expect not tab.is_checked("It's a saltwater pool")
  expect open_tab("/").value("Length") == "75"
}

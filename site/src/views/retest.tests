// What happens to a caretaker who tests the water partway, and plans the rest as the page advises.
import test_tabs { BrowserTab, css }
import ./started { open_started }

fn expected_levels(tab: BrowserTab) -> List<Text> {
  tab.texts(css("#steps tbody td:nth-child(5) small"))
}

fn advice_to_retest(tab: BrowserTab) -> Text {
  tab.texts(css("li")).filter(advice => advice.starts_with("Mix")).join("")
}

test "the example's tests expect salt too, on the page and in the copy" with test_tabs {
  tab = open_started([])
  expect expected_levels(tab) == [
    "Expect calcium 674, stabilizer 103 and salt 2,122 ppm",
    "Expect calcium 496, stabilizer 66 and salt 1,431 ppm",
    "Expect calcium 383, stabilizer 43 and salt 989 ppm",
    "Expect calcium 349, stabilizer 36 and salt 3,200 ppm",
  ]
  tab.click("Copy plan")
  copied = tab.copied() else ""
  expect expected_levels(tab).all(levels => copied.contains(levels))

  tab.click("It's a saltwater pool")
  expect expected_levels(tab)[2] == "Expect calcium 383 and stabilizer 43 ppm"
}

test "following the advice after the third test gives the rest of the salt and the days"
    with test_tabs {
  tab = open_started([("Reopen by", "2027-05-10")])
  expect advice_to_retest(tab).ends_with(
    "Enter the new calcium, stabilizer and salt readings here to plan the rest, and move the start date to the next full day of pumping."
  )
  for (label, text) in [
    ("Calcium in the pool", "383"),
    ("Stabilizer in the pool", "43"),
    ("Salt in the pool", "989"),
    ("Start date", "2027-05-13"),
  ] {
    tab.type(label, text)
  }

  expect tab.texts(css(".summary h2, .instruction"))
    == ["Drain and refill once", "Lower the water 11 in."]
  expect tab.texts(css("#total-salt dt + dd")) == ["1,463 lb"]
  expect tab.texts(css("#reopening h3, #reopening p"))
    == ["The pool reopens Mon 17 May 2027 at 8:00", "It won't reopen by Mon 10 May 2027."]
}

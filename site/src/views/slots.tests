import test_tabs { css, open_tab }

with test_tabs

test "the slots fill as the search goes, and empty as it's rewound" {
  tab = open_tab("/")
  expect tab.texts(css(".holder")) == [
    "Knight A row 7 of 14",
    "Slime B row 3 of 10",
    "Mushroom C row 5 of 12",
    "Slime D row 9 of 10",
  ]
  expect tab.is_visible("No room for Mushroom E and Slime F.")
  tab.type("Step of this line", "5")
  expect tab.is_visible("No room for Mushroom E.")
  expect tab.is_visible("Mushroom E is on line 58, but there's no slot left. It loses this row.")
  tab.type("Step of this line", "1")
  expect tab.texts(css(".holder")) == ["Knight A row 7 of 14", "Empty", "Empty", "Empty"]
  expect tab.is_visible("Nothing has been turned away.")
}

test "a slot holds the row that's on this line" {
  tab = open_tab("/")

  // Slime B's third row is ".plwwlllllp."
  row = ".slots li:nth-child(2) .strip"
  expect tab.count(css("{row} rect")) == 10
  expect tab.attribute(css("{row} rect[x='3']"), "fill") == "rgb(247 243 232)"
}

test "in a later frame the slots and those turned away follow that frame's order" {
  tab = open_tab("/")
  tab.click("Invaders")
  tab.click("Next frame")
  expect tab.texts(css(".holder"))
    == ["Alien G row 6 of 10", "Alien F row 6 of 10", "Alien E row 6 of 10"]
  expect tab.texts(css(".turned-away")) == ["No room for Alien D, Alien C, Alien B and Alien A."]
}

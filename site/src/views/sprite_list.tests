import test_tabs { css, open_tab }
import ../helpers { click_pixel, lost_rows, names, verdicts }

with test_tabs

test "the list shows each verdict once the search has reached it" {
  tab = open_tab("/")
  expect verdicts(tab)[..7]
    == ["slot 1", "slot 2", "slot 3", "slot 4", "dropped", "dropped", "not here"]
  click_pixel(tab, 0, 60)
  expect verdicts(tab)[2..6] == ["slot 3", "not here", "slot 4", "dropped"]
  tab.type("Step of this line", "2")
  expect verdicts(tab)[..3] == ["slot 1", "slot 2", "…"]
  expect tab.texts(css(".checking .name")) == ["Slime B"]
  tab.click("Previous step")
  expect verdicts(tab)[..3] == ["slot 1", "…", "…"]
}

test "in a later frame the search follows that frame's order" {
  tab = open_tab("/")
  tab.click("Invaders")
  tab.click("Next frame")
  expect tab.texts(css(".rank")) == ["8", "7", "6", "5", "4", "3", "2", "1"]
  tab.type("Step of this line", "5")
  expect verdicts(tab) == ["…", "…", "…", "dropped", "slot 3", "slot 2", "slot 1", "not here"]
  expect tab.texts(css(".checking .name")) == ["Alien D"]
  expect tab.texts(css(".checking .tag")) == ["Alien D"]
}

test "removing a sprite frees its slots" {
  tab = open_tab("/")
  tab.click("Remove Slime B")
  expect verdicts(tab)[..5] == ["slot 1", "slot 2", "slot 3", "slot 4", "dropped"]

  // That leaves four rows of Slime F, and four of Bat K.
  expect lost_rows(tab) == 8
}

test "the console goes on working with no sprites" {
  tab = open_tab("/")
  tab.click("Haunted hall")
  tab.type("Step of this line", "7")
  for name in names(tab) { tab.click("Remove {name}") }

  expect tab.is_visible("There are no sprites. Add one above.") and lost_rows(tab) == 0
  tab.click("Next step")
  expect tab.is_visible("Step 1 of 128")
}

test "choosing a sprite in the list lets the keys move it" {
  tab = open_tab("/")
  tab.click("Select Slime F")
  tab.press("up")
  expect tab.is_focused("Slime F at 104, 55")
}

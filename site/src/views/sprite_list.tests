import test_tabs { BrowserTab, css, open_tab }
import ../helpers { click_pixel, lost_rows }

with test_tabs

fn verdicts(tab: BrowserTab) -> List<Text> { tab.texts(css(".verdict")) }

fn names(tab: BrowserTab) -> List<Text> { tab.texts(css(".sprite-row .name")) }

test "the list shows each verdict once the search has reached it" {
  tab = open_tab("/")
  expect verdicts(tab)[..7]
    == ["slot 1", "slot 2", "slot 3", "slot 4", "dropped", "dropped", "not here"]
  click_pixel(tab, 0, 60)
  expect verdicts(tab)[2..6] == ["slot 3", "not here", "slot 4", "dropped"]
  tab.type("Step of this line", "2")
  expect verdicts(tab)[..3] == ["slot 1", "slot 2", "…"]
  expect tab.texts(css(".checking .name")) == ["Slime B"]
  tab.click("Previous step")
  expect verdicts(tab)[..3] == ["slot 1", "…", "…"]
}

test "in a later frame the search follows that frame's order" {
  tab = open_tab("/")
  tab.click("Invaders")
  tab.click("Next frame")
  expect tab.texts(css(".rank")) == ["8", "7", "6", "5", "4", "3", "2", "1"]
  tab.type("Step of this line", "5")
  expect verdicts(tab) == ["…", "…", "…", "dropped", "slot 3", "slot 2", "slot 1", "not here"]
  expect tab.texts(css(".checking .name")) == ["Alien D"]
  expect tab.texts(css(".checking .tag")) == ["Alien D"]
}

test "moving a sprite up the list wins it a slot" {
  tab = open_tab("/")
  tab.press_in(css(".sprite-list > li:nth-child(5) button:not(.who, .remove)"), "space")
  tab.press("up")
  tab.press("space")
  expect names(tab)[3..5] == ["Mushroom E", "Slime D"]
  expect verdicts(tab)[3..5] == ["slot 4", "dropped"]
  tab.click("Undo")
  expect names(tab)[3..5] == ["Slime D", "Mushroom E"]
}

test "removing a sprite frees its slots" {
  tab = open_tab("/")
  tab.click("Remove Slime B")
  expect verdicts(tab)[..5] == ["slot 1", "slot 2", "slot 3", "slot 4", "dropped"]

  // That leaves four rows of Slime F, and four of Bat K.
  expect lost_rows(tab) == 8
}

test "sprites are added on the beam's line until the list is full" {
  tab = open_tab("/")
  tab.click("Add Rocket")
  expect names(tab)[11] == "Rocket L" and verdicts(tab)[11] == "dropped"
  for _ in 0..4 { tab.click("Add Coin") }

  expect names(tab).size == 16 and tab.is_disabled("Add Coin")
}

test "the console goes on working with no sprites" {
  tab = open_tab("/")
  tab.click("Haunted hall")
  tab.type("Step of this line", "7")
  for name in names(tab) { tab.click("Remove {name}") }

  expect tab.is_visible("There are no sprites. Add one below.") and lost_rows(tab) == 0
  tab.click("Next step")
  expect tab.is_visible("Step 1 of 128")
}

test "choosing a sprite in the list lets the keys move it" {
  tab = open_tab("/")
  tab.click("Select Slime F")
  tab.press("up")
  expect tab.is_focused("Slime F at 104, 55")
}

fn focused_row(tab: BrowserTab) -> List<Text> {
  tab.texts(css(".sprite-list > li:focus-within .name"))
}

fn selected(tab: BrowserTab) -> List<Text> { tab.texts(css(".sprite-row.selected .name")) }

test "Delete removes the focused row's sprite, and not the selected one" {
  tab = open_tab("/")
  tab.click("Knight A at 10, 52")
  tab.press_in("Select Bat J", "delete")
  expect not names(tab).has("Bat J") and lost_rows(tab) == 14
  expect selected(tab) == ["Knight A"] and focused_row(tab) == ["Bat K"]
  tab.click("Undo")
  expect names(tab)[9] == "Bat J" and lost_rows(tab) == 18
}

test "with nothing selected, Delete goes down the list, and back up from its end" {
  tab = open_tab("/")
  tab.press_in("Select Slime F", "delete")
  expect names(tab)[4..6] == ["Mushroom E", "Coin G"]
  tab.press("delete")
  expect names(tab)[4..6] == ["Mushroom E", "Coin H"] and lost_rows(tab) == 4
  tab.press_in("Select Bat K", "delete")
  expect not names(tab).has("Bat K") and focused_row(tab) == ["Bat J"]
}

test "outside the rows, Delete removes the selected sprite" {
  tab = open_tab("/")
  tab.click("Knight A at 10, 52")
  tab.focus("Select Bat J")
  outside = each("Next line", "Add Bat")
  tab.press_in(outside, "delete")
  expect names(tab).size == 10 and not names(tab).has("Knight A") and lost_rows(tab) == 8
  expect tab.is_focused(outside)
}

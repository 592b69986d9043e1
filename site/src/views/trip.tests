import test_tabs { BrowserTab, css, open_tab }
import ../helpers { click_pixel, lost_rows, readings }

with test_tabs

fn chosen(tab: BrowserTab) -> List<Text> { tab.texts(css(".trip [aria-pressed=true]")) }

test "a knight with a trip of 8 jumps out of the crowd, and Still puts him back at home" {
  tab = open_tab("/")
  click_pixel(tab, 14, 58)
  expect chosen(tab) == ["Still"] and tab.is_visible("Knight A is still.")
  tab.click("8 frames")
  expect tab.is_visible("Knight A goes from 10, 52 to 10, 36 and back.")
  for number, (top, lost) in [
    (52, 18), (48, 14), (44, 10), (40, 8), (36, 8), (40, 8), (44, 10), (48, 14),
  ] {
    expect readings(tab)[2] == "Frame {number + 1} of 8"
    expect tab.is_visible("Knight A at 10, {top}") and lost_rows(tab) == lost
    expect not tab.has_text(css(".comparison"), "Knight A")
    tab.click("Next frame")
  }

  tab.click("Go to frame 5")
  tab.click("Still")
  expect tab.is_visible("Knight A at 10, 52") and lost_rows(tab) == 18
  expect readings(tab)[2] == "Frame 1 of 1"
}

test "the control is the selected sprite's, and is off when there's none" {
  tab = open_tab("/")
  expect tab.is_disabled("16 frames") and chosen(tab) == []
  tab.click("Select Bat K")
  tab.click("16 frames")
  expect chosen(tab) == ["16 frames"]
  tab.click("Select Bat J")
  expect chosen(tab) == ["Still"]

  // Undo takes away the sprite that's selected.
  tab.click("Add Coin")
  expect tab.is_enabled("16 frames")
  tab.click("Undo")
  expect tab.is_disabled("16 frames") and tab.is_visible("Select a sprite to make it move.")
}

// Tabbing there would select each of the later sprites on the way.
test "the keys can give the first sprite a trip" {
  tab = open_tab("/")
  tab.press_in("Knight A at 10, 52", "t")
  expect tab.is_focused("Still")
  for key in ["tab", "tab", "enter"] { tab.press(key) }

  expect chosen(tab) == ["16 frames"] and tab.texts(css(".tag")) == ["Knight A"]
}

import test_tabs { BrowserTab, css, open_tab, role }
import ../helpers {
  choose_picture, click_pixel, figures, lost_rows, open_on, open_scene, readings, with_trip,
}

with test_tabs

fn swap(tab: BrowserTab, name: Str, label: Str) {
  tab.click("Select {name}")
  choose_picture(tab, label)
}

test "a knight who becomes a coin gives up his top lines, and can become a knight again" {
  tab = open_tab("/")
  click_pixel(tab, 14, 57)
  choose_picture(tab, "Coin")
  expect tab.is_visible("Coin A at 10, 58") and tab.texts(css(".name"))[0] == "Coin A"
  expect tab.texts(css(".selected .name")) == ["Coin A"] and tab.is_visible("Move Coin A")
  expect not tab.screen().contains("Knight A")
  expect lost_rows(tab) == 16 and figures(tab, "Mushroom E") == ["1 of 1", "2", "always", "2 rows"]
  expect readings(tab)[1] == "Line 57"
  expect tab.texts(css(".holder")) == [
    "Slime B row 2 of 10",
    "Mushroom C row 4 of 12",
    "Slime D row 8 of 10",
    "Mushroom E row 4 of 12",
  ]
  expect tab.is_enabled("Start over")

  choose_picture(tab, "Knight")
  expect tab.is_visible("Knight A at 10, 52") and tab.screen().contains("Knight A")
  expect lost_rows(tab) == 18 and tab.is_disabled("Start over")

  // Each swap was a step of its own.
  tab.click("Undo")
  expect tab.is_visible("Coin A at 10, 58")
}

test "a swap can be undone and redone, and is saved" {
  tab = open_tab("/")
  swap(tab, "Slime F", "Ghost")
  expect tab.is_visible("Ghost F at 104, 52") and figures(tab, "Ghost F")[3] == "12 rows"
  expect lost_rows(tab) == 20
  tab.click("Undo")
  expect tab.is_visible("Slime F at 104, 56") and tab.is_disabled("Undo")
  tab.click("Redo")
  tab.reload()
  expect tab.is_visible("Ghost F at 104, 52")
}

test "a swap in the middle of a trip moves both ends, and stays on that frame" {
  tab = open_tab("/")
  for button in ["Haunted hall", "Go to frame 5"] { tab.click(button) }

  expect tab.is_visible("Ghost G at 78, 28")
  swap(tab, "Ghost G", "Bat")
  expect readings(tab)[2] == "Frame 5 of 16" and tab.is_visible("Bat G at 78, 34")
  expect tab.is_visible("Bat G goes from 78, 42 to 78, 26 and back.")
  expect tab.texts(css(".trip [aria-pressed=true]")) == ["16 frames"]
  expect tab.has_text(css(".tip"), "and Bat G floats up.") and not tab.screen().contains("Ghost G")
}

test "a jumping knight becomes a jumping coin, and one Undo brings him back with his path" {
  tab = open_tab("/")
  for button in ["Select Knight A", "8 frames"] { tab.click(button) }

  choose_picture(tab, "Coin")
  for (top, lost) in [(58, 16), (54, 14), (50, 10), (46, 8), (42, 8), (46, 8), (50, 10), (54, 14)] {
    expect tab.is_visible("Coin A at 10, {top}") and lost_rows(tab) == lost
    tab.click("Next frame")
  }

  tab.click("Undo")
  expect tab.is_visible("Knight A goes from 10, 52 to 10, 36 and back.")
}

test "a pinned sprite stays pinned" {
  tab = open_tab("/")
  tab.click("Dragon")
  swap(tab, "Knight A", "Bubble")
  expect tab.is_visible("Bubble A at 8, 50")
    and figures(tab, "Bubble A") == ["0 of 9", "0", "0", "0 rows"]
  for number in 1..=9 {
    expect readings(tab)[2] == "Frame {number} of 9" and lost_rows(tab) == 33
    expect tab.texts(css(".sprite-row:has(.pinned) .name")) == ["Bubble A"]
    tab.click("Next frame")
  }
}

test "the control shows the selected sprite's picture, offers all twelve, and is off with none" {
  tab = open_tab("/")
  expect tab.is_disabled("Picture") and tab.count(css("#picture .portrait")) == 0
  for (id, label) in [(10, "Bat"), (6, "Coin")] {
    tab.focus(css("#sprite-{id}"))
    expect tab.attribute("Picture", "aria-description") == label
    expect tab.attribute(css("#picture .portrait path:first-child"), "d")
      == tab.attribute(css("[aria-label='Add {label}'] path:first-child"), "d")
    tab.click("Picture")
    expect tab.texts(role(:menuitemradio)).join(" ")
      == "Knight Slime Mushroom Bat Coin Ghost Bubble Dragon Coil Fireball Alien Rocket"
    expect tab.texts(css("[role=menu] [aria-checked=true]")) == [label]

    // The first Escape only closes the menu.
    tab.press("escape")
    expect not tab.is_visible(role(:menu)) and tab.is_enabled("Picture")
    tab.press("escape")
    expect tab.is_disabled("Picture")
  }
}

test "choosing the picture that a sprite has adds no step, and leaves Redo alone" {
  tab = open_tab("/")
  swap(tab, "Bat K", "Bat")
  expect tab.is_disabled("Undo") and tab.stored(:local, "scene") is none
  choose_picture(tab, "Coin")
  tab.click("Undo")
  choose_picture(tab, "Bat")
  expect tab.is_disabled("Undo") and tab.is_enabled("Redo")
}

test "a picture that's too big for a corner moves in, and Undo puts the sprite back exactly" {
  var scene = with_trip(:meadow, 6, 32)
  scene.edit_sprite(6, sprite => sprite.moved_to(:far, 120, 0))
  tab = open_scene(scene)
  swap(tab, "Coin G", "Bubble")
  expect tab.is_visible("Bubble G goes from 30, 16 to 112, 0 and back.")
  tab.click("Undo")
  expect tab.is_visible("Coin G goes from 30, 24 to 120, 0 and back.") and tab.is_disabled("Undo")
}

test "the menu closes if another tab removes its sprite" {
  (first, second) = (open_tab("/"), open_tab("/"))
  for button in ["Select Bat K", "Picture"] { first.click(button) }

  expect first.is_visible(role(:menu))
  second.click("Remove Bat K")
  expect not first.is_visible(role(:menu)) and first.is_disabled("Picture")
}

test "frames go on playing through a swap, and the page's keys work after it" {
  tab = open_tab("/")
  for button in ["Dragon", "Play frames"] { tab.click(button) }

  swap(tab, "Coil C", "Coin")
  expect tab.is_visible("Pause frames")
  tab.press("p")
  expect tab.is_visible("Play frames")
}

test "a finger can reach the first picture and the last on a phone" {
  tab = open_on(:touch, each(360, 390), 800)
  for button in ["Haunted hall", "Rotate", css("#sprite-6")] { tab.tap(button) }

  for (label, expected) in [("Rocket", "Rocket G at 78, 38"), ("Knight", "Knight G at 78, 36")] {
    tab.tap("Picture")
    menu = tab.bounding_box(role(:menu))
    expect menu.x >= 0.0 and menu.x + menu.width <= 360.0
    expect menu.y >= 0.0 and menu.y + menu.height <= 800.0
    tab.tap(role(:menuitemradio, label))
    expect tab.is_visible(expected)
  }
}

// Tabbing to Picture would select each of the later sprites on the way.
test "the keys alone can swap a sprite in the middle of a full list" {
  tab = open_tab("/")
  for _ in 0..5 { tab.click("Add Bat") }

  expect tab.is_visible("The list is full, at 16")
  tab.press_in("Select Coin G", "enter")
  tab.press("s")
  expect tab.is_focused(role(:menuitemradio, "Coin"))

  // In the menu, F is the start of a name and not the key for the far end.
  for key in each(["f"][..], ["down"; 5][..]) { tab.press(key) }

  tab.press("enter")
  expect tab.is_visible("Fireball G at 30, 25")
    and tab.texts(css(".selected .name")) == ["Fireball G"]
  expect tab.texts(css(".name"))[6] == "Fireball G" and tab.count(css(".name")) == 16
  expect tab.is_focused("Fireball G at 30, 25")
}

test "S does nothing until a sprite is selected" {
  tab = open_tab("/")
  tab.press("s")
  expect not tab.is_visible(role(:menu))
  tab.press_in("Knight A at 10, 52", "s")
  expect tab.is_visible(role(:menu)) and tab.is_disabled("Undo")
}

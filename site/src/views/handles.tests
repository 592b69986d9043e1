import json
import test_tabs { BrowserTab, css, open_blank_tab, open_tab, wait }
import ../helpers {
  click_pixel, lost_rows, open_dragon, open_scene, place_of, point_at_pixel, readings, with_trip,
}
import ../rules/examples { example }

with test_tabs

// Takes the invisible Slime F by its middle, and lifts it clear of the crowd without letting go.
fn lift_slime(tab: BrowserTab) {
  point_at_pixel(tab, 110, 60)
  tab.pointer_down()
  point_at_pixel(tab, 100, 50)
  point_at_pixel(tab, 90, 40)
}

test "a lost sprite comes back as it's dragged clear, and one Undo takes back the drag" {
  tab = open_tab("/")
  expect lost_rows(tab) == 18
  lift_slime(tab)
  expect lost_rows(tab) == 8 and readings(tab)[1] == "Line 40"
  tab.pointer_up()
  point_at_pixel(tab, 10, 10)
  expect tab.is_visible("Slime F at 84, 36")
  tab.click("Undo")
  expect tab.is_visible("Slime F at 104, 56") and tab.is_disabled("Undo")
  tab.click("Redo")
  expect lost_rows(tab) == 8
}

test "Escape puts a dragged sprite back" {
  tab = open_tab("/")
  lift_slime(tab)
  tab.press("escape")
  point_at_pixel(tab, 80, 30)
  tab.pointer_up()
  expect tab.is_visible("Slime F at 104, 56") and tab.is_disabled("Undo")
}

test "a second finger is ignored, and an interrupted touch puts the sprite back" {
  tab = open_blank_tab()
  tab.add_touch_screen()
  tab.visit("/")
  (slime, sky, knight) = (place_of(tab, 110, 60), place_of(tab, 90, 40), place_of(tab, 14, 58))
  tab.finger_down(css("#handles"), slime.0, slime.1)
  tab.finger_move(css("#handles"), sky.0, sky.1)
  tab.finger_down(css("#handles"), knight.0, knight.1, finger: 2)
  tab.finger_up(finger: 2)
  expect tab.is_visible("Slime F at 84, 36") and tab.is_visible("Knight A at 10, 52")
  tab.cancel_touch()
  expect tab.is_visible("Slime F at 104, 56") and tab.is_disabled("Undo")
}

test "a sprite that's dragged off the screen stops at the edge" {
  tab = open_tab("/")
  lift_slime(tab)
  point_at_pixel(tab, 132, -4)
  tab.pointer_up()
  expect tab.is_visible("Slime F at 116, 0")
}

test "a click aims the beam, and leaves nothing to undo" {
  tab = open_tab("/")
  click_pixel(tab, 5, 7)
  expect readings(tab)[..2] == ["Step 17 of 139", "Line 7"]
  click_pixel(tab, 110, 60)
  expect readings(tab)[..2] == ["Step 122 of 139", "Line 60"] and tab.is_disabled("Undo")
}

test "the arrow keys move the sprite that was clicked, even inside another's box" {
  tab = open_tab("/")
  tab.click("Haunted hall")
  click_pixel(tab, 21, 49)
  tab.press("right")
  tab.press("shift+up")
  expect tab.is_focused("Coin B at 19, 38")
}

test "where two sprites overlap, a press takes the one that's in front in this frame" {
  tab = open_tab("/")
  tab.click("Rotate")
  tab.click("Next frame")

  // The knight's sword covers Slime B here in the first frame, but now the knight is last.
  click_pixel(tab, 20, 58)
  expect tab.is_focused("Slime B at 19, 56")
}

// The window ends at line 57, which is halfway down the knight.
test "a press doesn't scroll a picture that's partly out of the window" {
  (x, line, focused) = each((5, 7, "#handles"), (14, 54, "#sprite-0"))
  tab = open_tab("/")
  point_at_pixel(tab, x, line)
  picture = tab.bounding_box(css("#handles"))
  tab.resize(1280, (picture.y + place_of(tab, 0, 57).1).to_int_clamped(0, 800))
  tab.pointer_down()
  expect tab.bounding_box(css("#handles")) == picture
  expect tab.is_focused(css(focused))
}

// The dragon's head and the Parade's first slime are both sprite B.
test "Undo in the middle of a drag doesn't hand over another scene's sprite" {
  tab = open_tab("/")
  tab.click("Dragon")
  point_at_pixel(tab, 58, 39)
  tab.pointer_down()
  point_at_pixel(tab, 58, 20)
  tab.press("ctrl+z")
  point_at_pixel(tab, 58, 10)
  tab.pointer_up()
  expect tab.is_visible("Slime B at 19, 56") and tab.is_enabled("Redo")
}

// All that can change the scene while the pointer is busy with a drag.
type Interruption = arrow | delete | undo | redo | other_tab

fn interrupt(tab: BrowserTab, interruption: Interruption) {
  match interruption {
    :arrow => tab.press("left")
    :delete => tab.press("delete")
    :undo => tab.press("ctrl+z")
    :redo => tab.press("ctrl+shift+z")
    :other_tab => tab.store(:local, "scene", json.encode(example(:space).scene))
  }
}

test "a change in the middle of a drag does just what it would have after a click" {
  set_time_limit(120s)
  interruption = each(Interruption.all)
  clicked = open_dragon(browser: "clicked")
  click_pixel(clicked, 58, 39)
  interrupt(clicked, interruption)

  dragged = open_dragon(browser: "dragged")
  point_at_pixel(dragged, 58, 39)
  dragged.pointer_down()
  point_at_pixel(dragged, 58, 20)
  interrupt(dragged, interruption)
  point_at_pixel(dragged, 40, 10)
  dragged.pointer_up()
  expect dragged.stored(:local, "scene") == clicked.stored(:local, "scene")
  expect dragged.is_enabled("Redo") == clicked.is_enabled("Redo")
}

// Bat K dives from 104, 22 to 91, 61, and is at 98, 41 in frame 5.
fn open_dive() -> BrowserTab {
  var scene = with_trip(:meadow, 10, 16)
  scene.move_far_end(10, 91, 61)
  tab = open_scene(scene)
  for _ in 0..4 { tab.click("Next frame") }

  tab
}

test "a drag in any frame shifts the whole path, until either end meets an edge" {
  tab = open_dive()
  point_at_pixel(tab, 104, 44)
  tab.pointer_down()
  point_at_pixel(tab, 99, 47)
  expect tab.is_visible("Bat K at 93, 44")
  point_at_pixel(tab, 127, 79)
  tab.pointer_up()
  expect tab.is_visible("Bat K at 108, 52")
  tab.click("Undo")
  expect tab.is_visible("Bat K at 98, 41") and tab.is_disabled("Undo")
  tab.click("Redo")
  tab.reload()
  tab.click("Select Bat K")
  expect tab.is_visible("Bat K goes from 114, 33 to 101, 72 and back.")
  expect tab.attribute("16 frames", "aria-pressed") == "true"
}

test "a press finds a moving sprite where it is now, and the arrow keys shift its path" {
  tab = open_dive()
  click_pixel(tab, 110, 25)
  expect tab.texts(css(".selected .tag")) == []
  click_pixel(tab, 104, 44)
  expect tab.is_disabled("Undo")
  for key in ["left", "shift+down", "shift+down"] { tab.press(key) }

  expect tab.is_focused("Bat K at 97, 52")
  expect tab.is_visible("Bat K goes from 103, 33 to 90, 72 and back.")
}

test "at speed, a press finds a sprite where the picture has it" {
  tab = open_scene(with_trip(:meadow, 0, 8))
  tab.type("Frame rate", "10 a second")
  tab.click("Play frames")
  wait(460ms)
  click_pixel(tab, 14, 38)
  expect tab.is_focused("Knight A at 10, 36") and tab.is_disabled("Undo")
}

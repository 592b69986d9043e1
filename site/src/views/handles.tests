import test_tabs { BrowserTab, css, open_tab, wait }
import ../helpers {
  click_pixel, dive, interruptions, lost_rows, make, open_dragon, open_on, open_scene, place_of,
  point_at_pixel, readings, with_trip,
}
import ../rules/examples { example }
import ../rules/scene { SceneId }

with test_tabs

// Takes the invisible Slime F by its middle, and lifts it clear of the crowd without letting go.
fn lift_slime(tab: BrowserTab) {
  point_at_pixel(tab, 110, 60)
  tab.pointer_down()
  point_at_pixel(tab, 100, 50)
  point_at_pixel(tab, 90, 40)
}

test "a lost sprite comes back as it's dragged clear, and one Undo takes back the drag" {
  tab = open_tab("/")
  expect lost_rows(tab) == 18
  lift_slime(tab)
  expect lost_rows(tab) == 8 and readings(tab)[1] == "Line 40"
  tab.pointer_up()
  point_at_pixel(tab, 10, 10)
  expect tab.is_visible("Slime F at 84, 36")
  tab.click("Undo")
  expect tab.is_visible("Slime F at 104, 56") and tab.is_disabled("Undo")
  tab.click("Redo")
  expect lost_rows(tab) == 8
}

test "Escape puts a dragged sprite back" {
  tab = open_tab("/")
  lift_slime(tab)
  tab.press("escape")
  point_at_pixel(tab, 80, 30)
  tab.pointer_up()
  expect tab.is_visible("Slime F at 104, 56") and tab.is_disabled("Undo")
}

test "a second finger is ignored, and an interrupted touch puts the sprite back" {
  tab = open_on(:touch, 1280, 800)
  (slime, sky, knight) = (place_of(tab, 110, 60), place_of(tab, 90, 40), place_of(tab, 14, 58))
  tab.finger_down(css("#handles"), slime.0, slime.1)
  tab.finger_move(css("#handles"), sky.0, sky.1)
  tab.finger_down(css("#handles"), knight.0, knight.1, finger: 2)
  tab.finger_up(finger: 2)
  expect tab.is_visible("Slime F at 84, 36") and tab.is_visible("Knight A at 10, 52")
  tab.cancel_touch()
  expect tab.is_visible("Slime F at 104, 56") and tab.is_disabled("Undo")
}

test "a sprite that's dragged off the screen stops at the edge" {
  tab = open_tab("/")
  lift_slime(tab)
  point_at_pixel(tab, 132, -4)
  tab.pointer_up()
  expect tab.is_visible("Slime F at 116, 0")
}

test "a click aims the beam, and leaves nothing to undo" {
  tab = open_tab("/")
  click_pixel(tab, 5, 7)
  expect readings(tab)[..2] == ["Step 17 of 139", "Line 7"]
  click_pixel(tab, 110, 60)
  expect readings(tab)[..2] == ["Step 122 of 139", "Line 60"] and tab.is_disabled("Undo")
}

test "the arrow keys move the sprite that was clicked, even inside another's box" {
  tab = open_tab("/")
  tab.click("Haunted hall")
  click_pixel(tab, 21, 49)
  tab.press("right")
  tab.press("shift+up")
  expect tab.is_focused("Coin B at 19, 38")
}

test "a right click selects nothing, and doesn't aim the beam" {
  tab = open_tab("/")
  tab.right_click("Bat K at 104, 22")
  expect tab.count(css(".selected")) == 0 and readings(tab)[1] == "Line 58"
}

test "an arrow key does nothing with Alt or Ctrl, and adds no step at an edge" {
  tab = open_tab("/")
  tab.click("Select Knight A")
  for key in ["alt+left", "ctrl+left"] { tab.press(key) }

  expect tab.is_focused("Knight A at 10, 52") and tab.is_disabled("Undo")
  for key in ["shift+left", "shift+left", "left"] { tab.press(key) }

  expect tab.is_focused("Knight A at 0, 52")
  tab.click("Undo")
  expect tab.is_visible("Knight A at 2, 52")
  tab.click("Undo")
  expect tab.is_visible("Knight A at 10, 52") and tab.is_disabled("Undo")
}

test "where two sprites overlap, a press takes the one that's in front in this frame" {
  tab = open_tab("/")
  tab.click("Rotate")
  tab.click("Next frame")

  // The knight's sword covers Slime B here in the first frame, but now the knight is last.
  click_pixel(tab, 20, 58)
  expect tab.is_focused("Slime B at 19, 56")
}

// The window ends at line 57, which is halfway down the knight.
test "a press doesn't scroll a picture that's partly out of the window" {
  (x, line, focused) = each((5, 7, "#handles"), (14, 54, "#sprite-0"))
  tab = open_tab("/")
  point_at_pixel(tab, x, line)
  picture = tab.bounding_box(css("#handles"))
  tab.resize(1280, (picture.y + place_of(tab, 0, 57).1).to_int_clamped(0, 800))
  tab.pointer_down()
  expect tab.bounding_box(css("#handles")) == picture
  expect tab.is_focused(css(focused))
}

// The dragon's head and the Parade's first slime are both sprite B.
test "Undo in the middle of a drag doesn't hand over another scene's sprite" {
  tab = open_tab("/")
  tab.click("Dragon")
  point_at_pixel(tab, 58, 39)
  tab.pointer_down()
  point_at_pixel(tab, 58, 20)
  tab.press("ctrl+z")
  point_at_pixel(tab, 58, 10)
  tab.pointer_up()
  expect tab.is_visible("Slime B at 19, 56") and tab.is_enabled("Redo")
}

test "a change in the middle of a drag does just what it would have after a click" {
  set_time_limit(120s)
  changes = each(interruptions + [[:arrow], [:delete]])
  clicked = open_dragon(browser: "clicked")
  click_pixel(clicked, 58, 39)
  for change in changes { make(change, clicked) }

  dragged = open_dragon(browser: "dragged")
  point_at_pixel(dragged, 58, 39)
  dragged.pointer_down()
  point_at_pixel(dragged, 58, 20)
  for change in changes { make(change, dragged) }

  point_at_pixel(dragged, 40, 10)
  dragged.pointer_up()
  expect dragged.stored(:local, "scene") == clicked.stored(:local, "scene")
  expect dragged.is_enabled("Redo") == clicked.is_enabled("Redo")
}

// Opens frame 5, where Bat K is at 98, 41.
fn open_dive() -> BrowserTab {
  tab = open_scene(dive())
  for _ in 0..4 { tab.click("Next frame") }

  tab
}

test "a drag in any frame shifts the whole path, until either end meets an edge" {
  tab = open_dive()
  point_at_pixel(tab, 104, 44)
  tab.pointer_down()
  point_at_pixel(tab, 99, 47)
  expect tab.is_visible("Bat K at 93, 44")
  point_at_pixel(tab, 127, 79)
  tab.pointer_up()
  expect tab.is_visible("Bat K at 108, 52")
  tab.click("Undo")
  expect tab.is_visible("Bat K at 98, 41") and tab.is_disabled("Undo")
  tab.click("Redo")
  tab.reload()
  tab.click("Select Bat K")
  expect tab.is_visible("Bat K goes from 114, 33 to 101, 72 and back.")
  expect tab.attribute("16 frames", "aria-pressed") == "true"
}

test "a press finds a moving sprite where it is now, and the arrow keys shift its path" {
  tab = open_dive()
  click_pixel(tab, 110, 25)
  expect tab.texts(css(".selected .tag")) == []
  click_pixel(tab, 104, 44)
  expect tab.is_disabled("Undo")
  for key in ["left", "shift+down", "shift+down"] { tab.press(key) }

  expect tab.is_focused("Bat K at 97, 52")
  expect tab.is_visible("Bat K goes from 103, 33 to 90, 72 and back.")
}

test "at speed, a press finds a sprite where the picture has it" {
  tab = open_scene(with_trip(:meadow, 0, 8))
  tab.type("Frame rate", "10 a second")
  tab.click("Play frames")
  wait(460ms)
  click_pixel(tab, 14, 38)
  expect tab.is_focused("Knight A at 10, 36") and tab.is_disabled("Undo")
}

test "the selected sprite's path is marked, and its far end is dragged by its box" {
  tab = open_tab("/")
  tab.click("Select Bat K")
  expect tab.count(css(".path-mark, #far-end")) == 0
  tab.click("16 frames")
  point_at_pixel(tab, 106, 8)
  tab.pointer_down()
  point_at_pixel(tab, 60, 30)
  point_at_pixel(tab, 93, 63)
  tab.pointer_up()
  expect tab.is_focused("Bat K's far end at 91, 61")
  expect tab.attribute(css(".path-mark path"), "d") == "M104 22L91 61"
  for (x, y) in [
    (104, 22), (103, 26), (101, 31), (100, 36), (98, 41), (96, 46), (95, 51), (93, 56), (91, 61),
  ] {
    expect tab.is_visible("Bat K at {x}, {y}")
    expect tab.count(css(".path-mark circle[cx='{x}'][cy='{y}']")) == 1
    tab.click("Next frame")
  }

  tab.click("Go to frame 16")
  expect tab.is_visible("Bat K at 103, 26")
  tab.click("Go to frame 2")
  expect tab.texts(css(".came-back li")) == ["Bat K 4 rows"]
  expect tab.texts(css(".vanished li")) == ["Bat K 2 rows"]
  tab.click("Undo")
  expect tab.is_visible("Bat K's far end at 104, 6")
  tab.click("Select Bat J")
  expect tab.count(css(".path-mark, #far-end")) == 0
}

test "the keys move the far end, which stops at the edge, and each press is a step to undo" {
  tab = open_scene(with_trip(:meadow, 10, 16))
  tab.press_in("Bat K at 104, 22", each("tab", "f"))
  for key in ["left", "shift+up", "up"] { tab.press(key) }

  expect tab.is_focused("Bat K's far end at 103, 0") and tab.is_visible("Bat K at 104, 22")
  tab.click("Undo")
  expect tab.is_visible("Bat K's far end at 103, 6")
  tab.reload()
  tab.click("Select Bat K")
  expect tab.is_visible("Bat K's far end at 103, 6")
}

// Puts a finger on the middle of an element, and moves it by some of the console's pixels.
fn swipe(tab: BrowserTab, selector: Str, across: Int, down: Int) {
  (box, glass) = (tab.bounding_box(css(selector)), tab.bounding_box(css("#handles")))
  (x, y) = (box.x + box.width / 2.0 - glass.x, box.y + box.height / 2.0 - glass.y)
  scale = glass.width / 128.0
  tab.finger_down(css("#handles"), x, y)
  tab.finger_move(css("#handles"), x + F64(across) * scale, y + F64(down) * scale)
  tab.finger_up()
}

test "on a phone, a sprite and a far end that's right on top of it can each be dragged" {
  set_time_limit(120s)
  var scene = example(:meadow).scene
  (x, y, across, down) = each((42, 20, 12, 9), (0, 0, 12, 9), (120, 72, -12, -9))
  scene.edit_sprite(7, sprite => sprite.moved_to(:home, x, y).with_trip(8).moved_to(:far, x, y))
  tab = open_on(:touch, 360, 900, scene: scene)
  tab.tap(css("#sprite-7"))
  swipe(tab, "#sprite-7", across, down)
  (to_x, to_y) = (x + across, y + down)
  expect tab.is_visible("Coin H goes from {to_x}, {to_y} to {to_x}, {to_y} and back.")
  swipe(tab, ".knob", -across, -down)
  expect tab.is_visible("Coin H goes from {to_x}, {to_y} to {x}, {y} and back.")
  tab.tap("Still")
  expect tab.is_visible("Coin H is still.")
}

test "the knob takes the far end into each corner, and is then still over the picture" {
  set_time_limit(120s)
  tab = open_dive()
  tab.click("Select Bat K")
  for (x, line, far) in [
    (-20, -20, "0, 0"), (150, -20, "114, 0"), (150, 100, "114, 72"), (-20, 100, "0, 72"),
  ] {
    tab.point_at(css(".knob"), 12.0, 12.0)
    tab.pointer_down()
    point_at_pixel(tab, x, line)
    tab.pointer_up()
    expect tab.is_visible("Bat K's far end at {far}")
    (knob, glass) = (tab.bounding_box(css(".knob")), tab.bounding_box(css("#handles")))
    expect glass.x <= knob.x <= glass.x + glass.width - knob.width
    expect glass.y <= knob.y <= glass.y + glass.height - knob.height
  }
}

// The press selects the mushroom, so the box that the finger landed on is gone at once.
test "a sprite under the far end's box can still be dragged" {
  tab = open_on(:touch, 1280, 800, scene: dive())
  tab.tap("Select Bat K")
  (from, to) = (place_of(tab, 92, 62), place_of(tab, 72, 42))
  tab.finger_down(css("#handles"), from.0, from.1)
  tab.finger_move(css("#handles"), to.0, to.1)
  tab.finger_up()
  expect tab.is_focused("Mushroom E at 63, 34") and tab.is_enabled("Undo")
}

test "a drag of the far end that's interrupted leaves no trace" {
  key = each("escape", "ctrl+z")
  tab = open_dive()
  saved = tab.stored(:local, "scene")
  tab.click("Select Bat K")
  point_at_pixel(tab, 99, 65)
  tab.pointer_down()
  point_at_pixel(tab, 59, 35)
  expect tab.is_visible("Bat K's far end at 51, 31")
  tab.press(key)
  point_at_pixel(tab, 40, 30)
  tab.pointer_up()
  expect tab.is_visible("Bat K at 98, 41") and tab.stored(:local, "scene") == saved
}

test "a sprite's tag doesn't cover a new path" {
  (scene_id, name) = each((SceneId.meadow, "Knight A"), (SceneId.space, "Alien A"))
  tab = open_scene(with_trip(scene_id, 0, 8))
  tab.click("Select {name}")
  expect not tab.bounding_box(css(".selected .tag")).overlaps(tab.bounding_box(css("#far-end")))
}

import json
import test_tabs { BrowserTab, css, open_tab, wait }
import ./helpers {
  Device, choose_picture, frame_shown, lost_rows, open_on, point_at_pixel, readings,
}
import ./rules/priority { Priority }
import ./rules/scene { Scene }
import ./rules/sprite { Sprite }

with test_tabs

// This is README.md's example.
test "rotating Parade loses as many rows, but none of them for good" {
  tab = open_tab("/")
  expect lost_rows(tab) == 18 and readings(tab)[1] == "Line 58"
  expect tab.is_visible("No room for Mushroom E and Slime F.")
  expect tab.is_visible("3 sprites have rows that are never drawn.")
  tab.click("Rotate")
  expect readings(tab)[2] == "Frame 1 of 11" and lost_rows(tab) == 18
  expect tab.is_visible("11 sprites flicker, but every row is drawn in some frame.")
  tab.click("Next frame")
  expect lost_rows(tab) == 18 and tab.is_visible("No room for Slime F and Knight A.")
}

test "the page fits a phone, a tablet and a laptop" {
  tab = open_tab("/")
  tab.click("Rotate")
  for _ in 0..each(0, 5) { tab.click("Add Mushroom") }

  for width in [360, 760, 1000, 1250, 1280] {
    tab.resize(width, 800)
    expect not tab.overflows_horizontally(css("html"))
    expect not tab.overflows_horizontally(css(".losses"))
  }
}

fn is_within(tab: BrowserTab, target: Str, width: Int) -> Bool {
  tab.bounding_boxes(target).all(box => box.x >= 0.0 and box.x + box.width <= F64(width))
}

test "with a touch screen nothing runs off the edge, and the mushrooms' names are whole" {
  (width, height) = each((360, 740), (932, 430), (1024, 768), (1280, 800))
  tab = open_on(:touch, width, height)
  for control in ["Haunted hall", "What the eye sees", "Rewind", "Next line", "Frame rate"] {
    expect is_within(tab, control, width)
  }

  expect not tab.overflows_horizontally(css("html"))
  for name in ["Mushroom C", "Mushroom E"] {
    expect not tab.overflows_horizontally(css(".name", text: name))
  }
}

// The longest names and the widest figures, with a tag and a knob at the picture's right edge.
fn widest_scene() -> Scene {
  var scene = Scene {
    setting: :hall,
    sprites: List.filled_by(16, id => Sprite(id, :mushroom, 128 - 7 * id, 44)),
    limit: 1,
    priority: Priority { method: :rotate, pinned: 1 },
  }

  scene.set_trip(0, 32)
  scene
}

// Each layout is tightest just where it begins.
test "at any width, by mouse or touch, every control is in the window and every name is whole" {
  set_time_limit(120s)
  device = each(Device.all)
  tab = open_on(device, 360, 800)
  tab.store(:local, "scene", json.encode(widest_scene()))
  tab.click("Select Mushroom A")
  edges = [619, 620, 719, 720, 919, 920, 1249, 1250, 1920]
  var faults = List<Text>()
  for width in edges[..] + List.filled_by(36, step => 360 + 30 * step) {
    tab.resize(width, 800)
    for part in ["html", ".losses", "[role=tablist]", ".sprite-row", ".name"] {
      if tab.overflows_horizontally(css(part)) { faults.push("{part} overflows at {width}") }
    }

    if not is_within(tab, css("button, select, input"), width) {
      faults.push("a control is cut off at {width}")
    }
  }

  expect faults == []

  // This is what a scroll bar leaves of 360.
  tab.resize(345, 800)
  expect not tab.overflows_horizontally(css("html, .name"))
}

// A window that's far too narrow leaves a name as little room as a wide font would.
test "a name that hasn't room for one line is still whole" {
  tab = open_on(:touch, each(280, 300, 320), 800)
  expect not tab.overflows_horizontally(css(".name, .who"))
}

// A scroll bar takes 15 pixels of the width.
test "the picture and its play buttons fit 1366 by 768 without scrolling" {
  tab = open_tab("/")
  tab.resize(each(1366, 1351), 768)
  top = tab.bounding_box(css(".masthead")).y
  tab.click(css(".segmented button", text: each("Parade", "Dragon", "Invaders", "Haunted hall")))
  tab.focus(css("#sprite-3"))
  tab.click("32 frames")
  for look in ["What the eye sees", "Whole frame"] {
    tab.click(look)
    buttons = tab.bounding_box(css(".steppers"))
    expect buttons.y + buttons.height <= 768.0
    expect tab.bounding_box(css(".masthead")).y == top
  }
}

// Mushroom is the longest name, and it's in both the tip and the sentence about the trip.
test "they still fit after a swap, wherever the path is" {
  tab = open_tab("/")
  tab.resize(each(1366, 1351), 768)
  top = tab.bounding_box(css(".masthead")).y
  for button in ["Haunted hall", "Rotate", "Select Ghost G"] { tab.click(button) }

  choose_picture(tab, "Mushroom")
  for _ in 0..4 { tab.press_in(css("#sprite-6"), "shift+right") }

  expect tab.is_visible("Mushroom G goes from 110, 38 to 110, 22 and back.")
  buttons = tab.bounding_box(css(".steppers"))
  expect buttons.y + buttons.height <= 768.0
  expect tab.bounding_box(css(".masthead")).y == top
}

test "the longest cycle can be stepped round, played, dragged in and read" {
  set_time_limit(120s)
  tab = open_tab("/")
  for _ in 0..5 { tab.click("Add Bat") }

  tab.click("Rotate")
  tab.type("Pin to the front", "The first sprite")
  for id in 0..16 {
    tab.focus(css("#sprite-{id}"))
    tab.click("32 frames")
  }

  tab.click("Previous frame")
  expect readings(tab)[2] == "Frame 480 of 480"
  tab.click("Next frame")
  expect readings(tab)[2] == "Frame 1 of 480"
  expect tab.texts(css(".never")) == List.filled(16, "0 rows")
  expect tab.texts(css(".losses tbody tr"))[0] == "Knight A 0 of 480 0 0 0 0 rows"

  point_at_pixel(tab, 14, 58)
  tab.pointer_down()
  for step in 1..=3 {
    point_at_pixel(tab, 14 + 10 * step, 58 - step)
    expect tab.is_visible("Knight A at {10 + 10 * step}, {52 - step}")
  }

  tab.pointer_up()
  tab.type("Frame rate", "60 a second")
  tab.set_frame_rate(50)
  tab.click("Play frames")
  wait(110ms)
  started = frame_shown(tab)
  wait(1s)
  expect frame_shown(tab) == started + 50
  tab.click("Pause frames")

  // This makes the figures as wide as they get.
  tab.click("1 slot")
  for width in [360, 620, 720, 1250] {
    tab.resize(width, 800)
    expect not tab.overflows_horizontally(css("html"))
    expect not tab.overflows_horizontally(css(".losses"))
  }
}

test "the page survives someone who presses things at random" {
  set_time_limit(120s)
  tab = open_tab("/")
  tab.click("Dragon")
  tab.set_frame_rate(4)
  tab.run_random_steps(80)
}

import test_tabs { BrowserTab, css, open_tab, wait }
import ./helpers {
  Device, choose_picture, expect_play_buttons_to_fit, frame_shown, lost_rows, open_on,
  point_at_pixel, readings,
}
import ./rules/examples { example }
import ./rules/priority { Priority }
import ./rules/scene { Scene }
import ./rules/sprite { Sprite }

with test_tabs

// This is README.md's example.
test "rotating Parade loses as many rows, but none of them for good" {
  tab = open_tab("/")
  expect lost_rows(tab) == 18 and readings(tab)[1] == "Line 58"
  expect tab.is_visible("No room for Mushroom E and Slime F.")
  expect tab.is_visible("3 sprites have rows that are never drawn.")
  tab.click("Rotate")
  expect readings(tab)[2] == "Frame 1 of 11" and lost_rows(tab) == 18
  expect tab.is_visible("11 sprites flicker, but every row is drawn in some frame.")
  tab.click("Next frame")
  expect lost_rows(tab) == 18 and tab.is_visible("No room for Slime F and Knight A.")
}

// The longest names and the widest figures, with a tag and a knob at the picture's right edge.
fn widest_scene() -> Scene {
  var scene = Scene {
    id: :hall,
    sprites: List.filled_by(16, id => Sprite(id, :mushroom, 128 - 7 * id, 44)),
    limit: 1,
    priority: Priority { method: :rotate, pinned: 1 },
  }

  scene.edit_sprite(0, sprite => sprite.with_trip(32))
  scene
}

// Parade as it begins, and then rotating, with its eleven sprites and with sixteen.
fn usual_scenes() -> List<Scene> {
  parade = example(:meadow).scene
  rotating = Scene { ..parade, priority: Priority { method: :rotate } }
  var full = copy rotating
  for _ in 0..5 { _ = full.add(:mushroom, 58) }

  [parade, rotating, full]
}

// Phones either way up, tablets and laptops.
const usual_windows: List<(Int, Int)> = [
  (360, 740), (360, 800), (760, 800), (932, 430), (1000, 800), (1024, 768), (1250, 800),
  (1280, 800),
]

// Each layout is tightest just where it begins.
fn many_windows() -> List<(Int, Int)> {
  edges = [619, 620, 719, 720, 919, 920, 1249, 1250, 1920]
  (edges[..] + List.filled_by(36, step => 360 + 30 * step)).map(width => (width, 800))
}

// All that overflows or is cut off, in a window of each of these sizes.
fn misfits(tab: BrowserTab, windows: [(Int, Int)]) -> List<Text> {
  var faults = List<Text>()
  for (width, height) in windows {
    tab.resize(width, height)
    for part in ["html", ".losses", "[role=tablist]", ".sprite-row", ".name"] {
      if tab.overflows_horizontally(css(part)) { faults.push("{part} overflows at {width}") }
    }

    controls = tab.bounding_boxes(css("button, select, input, [role=tab]"))
    if controls.any(box => box.x < 0.0 or box.x + box.width > F64(width)) {
      faults.push("a control is cut off at {width}")
    }
  }

  faults
}

test "at any width, by mouse or touch, every control is in the window and every name is whole" {
  set_time_limit(120s)
  scene = each(usual_scenes() + [widest_scene()])
  is_widest = scene == widest_scene()
  tab = open_on(each(Device.all), 360, 800, scene: scene)
  if is_widest { tab.click("Select Mushroom A") }
  expect misfits(tab, if is_widest { many_windows() } else { usual_windows }) == []

  // This is what a scroll bar leaves of 360.
  tab.resize(345, 800)
  expect not tab.overflows_horizontally(css("html, .name"))
}

// A window that's far too narrow leaves a name as little room as a wide font would.
test "a name that hasn't room for one line is still whole" {
  tab = open_on(:touch, each(280, 300, 320), 800)
  expect not tab.overflows_horizontally(css(".name, .who"))
}

// A scroll bar takes 15 pixels of the width.
test "the picture and its play buttons fit 1366 by 768 without scrolling" {
  tab = open_on(:mouse, each(1366, 1351), 768)
  tab.click(css(".segmented button", text: each("Parade", "Dragon", "Invaders", "Haunted hall")))
  tab.focus(css("#sprite-3"))
  tab.click("32 frames")
  for look in ["What the eye sees", "Whole frame"] {
    tab.click(look)
    expect_play_buttons_to_fit(tab)
  }
}

// Mushroom is the longest name, and it's in both the tip and the sentence about the trip.
test "they still fit after a swap, wherever the path is" {
  tab = open_on(:mouse, each(1366, 1351), 768)
  for button in ["Haunted hall", "Rotate", "Select Ghost G"] { tab.click(button) }

  choose_picture(tab, "Mushroom")
  for _ in 0..4 { tab.press_in(css("#sprite-6"), "shift+right") }

  expect tab.is_visible("Mushroom G goes from 110, 38 to 110, 22 and back.")
  expect_play_buttons_to_fit(tab)
}

test "the longest cycle can be stepped round, played, dragged in and read" {
  set_time_limit(120s)
  tab = open_tab("/")
  for _ in 0..5 { tab.click("Add Bat") }

  tab.click("Rotate")
  tab.type("Pin to the front", "The first sprite")
  for id in 0..16 {
    tab.focus(css("#sprite-{id}"))
    tab.click("32 frames")
  }

  tab.click("Previous frame")
  expect readings(tab)[2] == "Frame 480 of 480"
  tab.click("Next frame")
  expect readings(tab)[2] == "Frame 1 of 480"
  expect tab.texts(css(".never")) == List.filled(16, "0 rows")
  expect tab.texts(css(".losses tbody tr"))[0] == "Knight A 0 of 480 0 0 0 0 rows"

  point_at_pixel(tab, 14, 58)
  tab.pointer_down()
  for step in 1..=3 {
    point_at_pixel(tab, 14 + 10 * step, 58 - step)
    expect tab.is_visible("Knight A at {10 + 10 * step}, {52 - step}")
  }

  tab.pointer_up()
  tab.type("Frame rate", "60 a second")
  tab.set_frame_rate(50)
  tab.click("Play frames")
  wait(110ms)
  started = frame_shown(tab)
  wait(1s)
  expect frame_shown(tab) == started + 50
  tab.click("Pause frames")

  // This makes the figures as wide as they get.
  tab.click("1 slot")
  expect misfits(tab, [360, 620, 720, 1250].map(width => (width, 800))) == []
}

test "the page survives someone who presses things at random" {
  set_time_limit(120s)
  tab = open_tab("/")
  tab.click("Dragon")
  tab.set_frame_rate(4)
  tab.run_random_steps(80)
}

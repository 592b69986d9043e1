import test_tabs { BrowserTab, css, open_tab, wait }
import ../helpers { Device, expect_play_buttons_to_fit, names, open_on, verdicts }

with test_tabs

test "sprites are added on the beam's line until the list is full" {
  tab = open_tab("/")
  tab.click("Add Rocket")
  expect names(tab)[11] == "Rocket L" and verdicts(tab)[11] == "dropped"
  for _ in 0..4 { tab.click("Add Coin") }

  expect names(tab).size == 16 and tab.is_disabled("Add Coin")
}

// In the window.
fn middle_of(tab: BrowserTab, target: Str) -> (F64, F64) {
  box = tab.bounding_box(target)
  (box.x + box.width / 2.0, box.y + box.height / 2.0)
}

fn scroll_to(tab: BrowserTab, target: Str, y: F64) {
  tab.hover(target)
  tab.scroll_by(target, 0.0, middle_of(tab, target).1 - y)
  wait(500ms)
}

// Presses a spot of the window, whatever is there.
fn press_spot(tab: BrowserTab, device: Device, spot: (F64, F64)) {
  page = tab.bounding_box(css("html"))
  (x, y) = (spot.0 - page.x, spot.1 - page.y)
  if device == :touch {
    tab.finger_down(css("html"), x, y)
    tab.finger_up()
  } else {
    tab.point_at(css("html"), x, y)
    tab.pointer_down()
    tab.pointer_up()
  }
}

test "six taps on the spot where Add Ghost is add five ghosts, which fills the list" {
  tab = open_on(:touch, 390, 800)
  parade = names(tab)
  scroll_to(tab, "Add Ghost", 400.0)
  spot = middle_of(tab, "Add Ghost")
  for _ in 0..6 {
    press_spot(tab, :touch, spot)
    wait(1s)
  }

  expect names(tab) == parade + ["Ghost L", "Ghost M", "Ghost N", "Ghost O", "Ghost P"]
}

test "two clicks on the spot where Add Rocket is add two rockets, and the picture stays in view" {
  tab = open_on(:mouse, 1366, 768)
  spot = middle_of(tab, "Add Rocket")
  for _ in 0..2 {
    press_spot(tab, :mouse, spot)
    wait(700ms)
  }

  expect names(tab)[11..] == ["Rocket L", "Rocket M"]
  expect_play_buttons_to_fit(tab)
}

// An add changes more than the list. It takes away the hint of an empty one, and rewrites the
// sentences under the picture, which are above the buttons on a narrow screen.
test "an Add button stays put until the list is full, and then its spot does nothing" {
  set_time_limit(120s)
  (device, width, kind) = each(
    (Device.touch, 375, Kind.rocket),
    (Device.touch, 545, Kind.mushroom),
    (Device.mouse, 760, Kind.bubble),
    (Device.mouse, 1366, Kind.alien),
  )
  tab = open_on(device, width, 800)
  for button in ["Haunted hall", "Rotate", "8 slots", "Select Ghost G", "What the eye sees"] {
    tab.click(button)
  }

  if each(false, true) {
    for name in names(tab) { tab.click("Remove {name}") }
  }

  button = "Add {kind.label}"
  scroll_to(tab, button, 600.0)
  spot = middle_of(tab, button)
  var expected = names(tab)
  for id in expected.size..18 {
    press_spot(tab, device, spot)
    wait(600ms)
    if id < 16 { expected.push("{kind.label} {Char(u8('A') + u8(id))}") }
    (x, y) = middle_of(tab, button)
    expect names(tab) == expected and (x - spot.0).abs() < 2.0 and (y - spot.1).abs() < 2.0
  }
}

import test_tabs { BrowserTab, becomes_true, css, open_tab, role, wait }
import ./helpers { click_pixel, point_at_pixel, readings }

with test_tabs

test "the keys move the beam" {
  tab = open_tab("/")
  tab.click("Dragon")
  for key in [".", ".", ",", "j", "j", "k", "]", "]", "["] { tab.press(key) }

  expect readings(tab) == ["Step 88 of 138", "Line 46", "Frame 2 of 9"]
  tab.press("r")
  expect readings(tab) == ["Step 0 of 138", "Line 0", "Frame 2 of 9"]
  tab.press("p")
  expect tab.is_visible("Pause frames")
  tab.press("w")
  wait(600ms)
  expect readings(tab)[0] == "Step 1 of 138"
}

test "Delete removes only a selected sprite, and can be undone and redone" {
  tab = open_tab("/")
  tab.press("delete")
  expect tab.is_disabled("Undo")
  click_pixel(tab, 110, 60)
  tab.press("delete")
  expect not tab.is_visible("Remove Slime F")
  tab.press("ctrl+z")
  expect tab.is_visible("Remove Slime F")
  tab.press("ctrl+shift+z")
  expect not tab.is_visible("Remove Slime F")
}

test "a sprite that's deleted in the middle of a drag stays deleted" {
  tab = open_tab("/")
  point_at_pixel(tab, 110, 60)
  tab.pointer_down()
  point_at_pixel(tab, 100, 40)
  tab.press("delete")
  point_at_pixel(tab, 90, 30)
  tab.pointer_up()
  expect not tab.is_visible("Remove Slime F")
  tab.click("Undo")
  expect tab.is_visible("Slime F at 104, 56") and tab.is_disabled("Undo")
}

test "the help lists the keys" {
  tab = open_tab("/")
  tab.press("?")
  expect tab.has_text(role(:dialog), "Next frame")
  expect tab.has_text(role(:dialog), "Remove the focused row's sprite, or else the selected one")
  tab.click("Close")
  expect not tab.is_visible(role(:dialog))
}

test "Escape leaves no sprite selected, as a click on the background does" {
  tab = open_tab("/")
  tab.press_in("Bat K at 104, 22", "tab")
  expect tab.texts(css(".tag")) == ["Bat K"]
  tab.press("escape")
  expect tab.texts(css(".tag")) == []
  tab.press("delete")
  expect tab.is_visible("Remove Bat K")
}

test "after Escape, an arrow key selects the sprite that it moves" {
  tab = open_tab("/")
  tab.press_in("Bat K at 104, 22", "escape")
  tab.press("up")
  expect tab.is_focused("Bat K at 104, 21") and tab.texts(css(".tag")) == ["Bat K"]
}

test "Escape still closes the help, and puts back a row of the list" {
  tab = open_tab("/")
  tab.press("?")
  expect tab.is_visible(role(:dialog))
  tab.press("escape")
  expect not tab.is_visible(role(:dialog))
  tab.press_in("Move Slime B", "space")
  tab.press("up")
  expect becomes_true(1s, () => top_of(tab, "Move Slime B") < top_of(tab, "Move Knight A"))
  tab.press("escape")
  expect becomes_true(1s, () => top_of(tab, "Move Slime B") > top_of(tab, "Move Knight A"))
  expect tab.is_disabled("Undo")
}

fn top_of(tab: BrowserTab, target: Str) -> F64 { tab.bounding_box(target).y }

// The beam starts at pixel 21 of line 58. These are on two sprites and the background near there.
test "the keys can get to wherever a click on the picture does" {
  (x, line) = each((20, 58), (24, 60), (22, 55))
  mouse = open_tab("/", browser: "mouse")
  click_pixel(mouse, x, line)

  keys = open_tab("/", browser: "keys")
  keys.press_in("Bat K at 104, 22", "tab")
  if mouse.count(css(".handle.selected")) == 0 {
    keys.press("escape")
  } else {
    keys.focus(mouse.name_of(css(".handle.selected")))
  }

  for _ in 0..(line - 58).abs() {
    keys.press(if line > 58 { "j" } else { "k" })
  }

  for _ in 0..(x - 21).abs() {
    keys.press(if x > 21 { "." } else { "," })
  }

  shown = css(".reading, .narration, .selected")
  expect keys.texts(shown) == mouse.texts(shown)
}

test "P pauses the flashing straight after its rate is chosen" {
  tab = open_tab("/")
  for button in ["Dragon", "Play frames"] { tab.click(button) }

  tab.type("Frame rate", "60 a second")
  expect tab.is_focused("Frame rate") and tab.is_visible("Pause frames")
  tab.press("p")
  expect tab.is_visible("Play frames") and tab.value("Frame rate") == "full"
  tab.press("?")
  expect tab.is_visible(role(:dialog, "Keyboard shortcuts"))
}

test "T and F leave a drop-down as it was, though its options begin with those letters" {
  tab = open_tab("/")
  for button in ["Dragon", "Select Coil C"] { tab.click(button) }

  tab.press_in("Pin to the front", "down")
  tab.press("t")
  expect tab.is_focused(css("#trip")) and tab.value("Pin to the front") == "2"
  expect readings(tab)[2] == "Frame 1 of 8"
  tab.click("32 frames")
  tab.press_in("Frames in the bars", "f")
  expect tab.is_focused("Coil C's far end at 65, 23") and readings(tab)[2] == "Frame 1 of 32"
}

const selects = [
  "Rotate by",
  "Pin to the front",
  "Frame rate",
  "Frames in the thumbnails",
  "Compare with",
  "Frames in the bars",
]

// Every drop-down is there and enabled, even once the third sprite has been removed.
fn open_drop_downs(browser: Str = "tab") -> BrowserTab {
  tab = open_tab("/", browser: browser)
  for button in ["Haunted hall", "Rotate", "Select Ghost C", "8 frames"] { tab.click(button) }

  expect tab.texts(css("select")).size == selects.size
  tab
}

// Presses a shortcut on this control, with the third sprite selected. Gives all that the page then
// shows, and the name of whatever took the focus.
fn outcome(tab: BrowserTab, control: Str, keys: Str) -> (Text, Text) {
  tab.click(css(".sprite-list > li:nth-child(3) .who"))
  tab.press_in(control, keys.replace("mod", "ctrl"))

  // Picture can't keep the focus once no sprite is selected.
  has_stayed = tab.is_focused(control) or tab.is_disabled(control)
  seen = (tab.screen(), if has_stayed { "" } else { tab.name_of(css(":focus")) })
  if tab.is_visible(css("dialog, [role=menu]")) { tab.press("escape") }
  seen
}

test "each shortcut does on a closed drop-down just what it does on a button" {
  set_time_limit(120s)
  drop_down = each(selects[..] + ["Picture"][..])
  (tab, plain) = (open_drop_downs(), open_drop_downs(browser: "plain"))
  for command in commands {
    expect outcome(tab, drop_down, command.keys) == outcome(plain, "Parade", command.keys)
  }
}

// With nothing selected, these two leave the focus where it is, and so go on reaching it.
test "a shortcut that has nothing to do leaves a drop-down alone, even if it's held down" {
  set_time_limit(120s)
  tab = open_drop_downs()
  tab.press("escape")
  before = tab.screen()
  for select in selects {
    tab.focus(select)
    for key in ["t", "f"] {
      tab.key_down(key)
      tab.key_repeat(key)
      tab.key_up(key)
      expect tab.screen() == before and tab.is_focused(select)
    }
  }
}

test "the keys alone can work each drop-down, closed or open" {
  set_time_limit(120s)
  tab = open_drop_downs()
  for select in selects {
    tab.press_in(select, "home")
    first = tab.value(select)
    tab.press("down")
    expect tab.value(select) != first
    for key in ["space", "up", "enter"] { tab.press(key) }

    expect tab.value(select) == first and tab.is_focused(select)
  }
}

test "Undo takes back a drop-down's choice, and P works once Undo has disabled it" {
  tab = open_tab("/")
  for button in ["Rotate", "Play frames"] { tab.click(button) }

  tab.press_in("Rotate by", "down")
  tab.press("ctrl+z")
  expect tab.value("Rotate by") == "1"
  tab.press("ctrl+z")
  expect tab.is_disabled("Rotate by")
  tab.press("p")
  expect tab.is_visible("Play frames")
}

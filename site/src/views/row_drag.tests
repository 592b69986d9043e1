import test_tabs { BrowserTab, css, open_tab, wait }
import ../helpers { focused_row, interruptions, lost_rows, make, names, verdicts }

with test_tabs

test "moving a sprite up the list wins it a slot" {
  tab = open_tab("/")
  tab.press_in(css(".sprite-list > li:nth-child(5) button:not(.who, .remove)"), "space")
  tab.press("up")
  tab.press("space")
  expect names(tab)[3..5] == ["Mushroom E", "Slime D"]
  expect verdicts(tab)[3..5] == ["slot 4", "dropped"]
  tab.click("Undo")
  expect names(tab)[3..5] == ["Slime D", "Mushroom E"]
}

test "in a later frame, dragging a row changes frame 1's order, as the hint says" {
  tab = open_tab("/")
  tab.click("Invaders")
  tab.click("Next frame")
  expect tab.texts(css(".search .hint")) == [
    "The rows are in frame 1's order, which dragging changes. The numbers are this frame's order.",
  ]
  tab.drag("Select Alien C", "Select Alien A")
  expect names(tab)[0] == "Alien C" and tab.texts(css(".rank"))[0] == "8"
  tab.click("Go to frame 1")
  expect names(tab)[0] == "Alien C" and tab.texts(css(".rank"))[0] == "1"
}

// Drags a row to the top of the list with the mouse, and doesn't let go.
fn hold_at_top(tab: BrowserTab, name: Str) {
  tab.hover("Select {name}")
  tab.pointer_down()
  for y in [50.0, 5.0] { tab.point_at(css(".sprite-list"), 100.0, y) }

  wait(100ms)
}

test "a row that's held through an Undo of the scene's choice doesn't reorder the other scene" {
  tab = open_tab("/")
  tab.click("Dragon")
  if each("mouse", "keys") == "mouse" {
    hold_at_top(tab, "Coil C")
    tab.press("ctrl+z")
    tab.pointer_up()
  } else {
    tab.focus("Move Coil C")
    for key in ["space", "up", "up", "ctrl+z", "space"] { tab.press(key) }
  }

  expect names(tab)[..3] == ["Knight A", "Slime B", "Mushroom C"] and tab.is_disabled("Start over")
  tab.click("Redo")
  expect names(tab)[..3] == ["Knight A", "Dragon B", "Coil C"]
}

test "a row that's lifted by its handle isn't dropped in a scene that another tab chose" {
  (first, second) = (open_tab("/"), open_tab("/"))
  first.click("Move Mushroom C")
  second.click("Invaders")
  first.click("Select Alien A")
  for tab in [first, second] {
    expect names(tab)[..3] == ["Alien A", "Alien B", "Alien C"]
    tab.reload()
    expect names(tab)[..3] == ["Alien A", "Alien B", "Alien C"]
  }
}

test "an Undo within the scene ends a row's drag too, and the next drag works" {
  tab = open_tab("/")
  tab.click("2 slots")
  hold_at_top(tab, "Mushroom C")
  tab.press("ctrl+z")
  tab.pointer_up()
  expect names(tab)[..3] == ["Knight A", "Slime B", "Mushroom C"] and lost_rows(tab) == 18
  tab.click("Redo")
  expect tab.attribute("2 slots", "aria-pressed") == "true"
  hold_at_top(tab, "Mushroom C")
  tab.pointer_up()
  expect names(tab)[..3] == ["Mushroom C", "Knight A", "Slime B"]
}

// Each way to take hold of a row. A `press` hasn't yet moved far enough to lift it.
type Grip = mouse | press | finger | keys | click | tap

// Takes hold of the third row.
fn take_hold(tab: BrowserTab, grip: Grip) {
  name = names(tab)[2]
  match grip {
    :mouse => hold_at_top(tab, name)
    :press => {
      tab.hover("Select {name}")
      tab.pointer_down()
    }

    :finger => {
      tab.finger_down("Select {name}", 10.0, 10.0)
      wait(1s)
      tab.finger_move(css(".sprite-list"), 100.0, 50.0)
    }

    :keys => {
      tab.press_in("Move {name}", "space")
      tab.press("up")
    }

    :click => tab.click("Move {name}")
    :tap => tab.tap("Move {name}")
  }
}

// Goes on to the top of the list, and lets go there.
fn let_go_at_top(tab: BrowserTab, grip: Grip) {
  match grip {
    :mouse | :press => {
      for y in [20.0, 5.0] { tab.point_at(css(".sprite-list"), 100.0, y) }

      wait(100ms)
      tab.pointer_up()
    }

    :finger => {
      tab.finger_move(css(".sprite-list"), 100.0, 5.0)
      wait(100ms)
      tab.finger_up()
    }

    :keys => for key in ["up", "space"] { tab.press(key) }
    :click => tab.click("Select {names(tab)[0]}")
    :tap => tab.tap("Select {names(tab)[0]}")
  }
}

fn work(tab: BrowserTab) -> (Text?, List<Text>, Bool, Bool) {
  (tab.stored(:local, "scene"), names(tab), tab.is_enabled("Undo"), tab.is_enabled("Redo"))
}

test "any change ends any drag of a row, so that letting go changes nothing" {
  set_time_limit(120s)
  grip = each(Grip.all)
  tab = open_tab("/")
  for changes in interruptions {
    for button in ["Parade", "Dragon", "3 slots", "5 slots", "Undo"] { tab.click(button) }

    take_hold(tab, grip)
    for change in changes { make(change, tab) }

    expect tab.count(css(".sprite-list .lifted")) == 0
    before = work(tab)
    let_go_at_top(tab, grip)
    wait(300ms)
    expect work(tab) == before and tab.count(css(".sprite-list .lifted")) == 0

    // The same steps do move the row when nothing comes between them.
    third = names(tab)[2]
    take_hold(tab, grip)
    let_go_at_top(tab, grip)
    expect names(tab)[0] == third
  }
}

test "a finger that lifts a row and never moves doesn't tap what's under it after a change" {
  part = each("Move", "Select", "Remove")
  tab = open_tab("/")
  tab.click("Dragon")
  tab.finger_down("{part} Coil C", 10.0, 10.0)
  wait(1s)
  for _ in 0..2 { make(:undo, tab) }

  before = work(tab)
  tab.finger_up()
  wait(1s)
  expect work(tab) == before and tab.count(css(".sprite-list :is(.lifted, .selected)")) == 0
  tab.tap("Remove Mushroom C")
  expect not names(tab).has("Mushroom C")
}

test "a row's drag outlasts whatever leaves the scene as it was" {
  set_time_limit(120s)
  grip = each(Grip.mouse, :keys)
  tab = open_tab("/")
  for button in ["Dragon", "Play frames"] { tab.click(button) }

  take_hold(tab, grip)
  tab.press("ctrl+shift+z")
  wait(600ms)
  tab.press("j")
  let_go_at_top(tab, grip)
  expect names(tab)[0] == "Coil C"
}

test "the focus stays in its row after a drop, and after a drag that's ended Space does nothing" {
  tab = open_tab("/")
  take_hold(tab, :keys)
  let_go_at_top(tab, :keys)
  expect tab.is_focused("Move Mushroom C")
  take_hold(tab, :keys)
  tab.press("ctrl+z")
  list = tab.bounding_box(css(".sprite-list"))
  tab.press("space")
  wait(500ms)
  expect focused_row(tab) == ["Slime B"] and tab.bounding_box(css(".sprite-list")) == list
}

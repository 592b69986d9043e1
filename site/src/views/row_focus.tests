import json
import random
import test_tabs { BrowserTab, css, open_tab, role, wait }
import ../helpers { focused_row, lost_rows, names, open_scene }
import ../rules/examples { example }
import ../rules/scene { Scene }
import ../rules/sprite { Sprite }

with test_tabs

fn selected(tab: BrowserTab) -> List<Text> { tab.texts(css(".sprite-row.selected .name")) }

test "Delete removes the focused row's sprite, and not the selected one" {
  tab = open_tab("/")
  tab.click("Knight A at 10, 52")
  tab.press_in("Select Bat J", "delete")
  expect not names(tab).has("Bat J") and lost_rows(tab) == 14
  expect selected(tab) == ["Knight A"] and focused_row(tab) == ["Bat K"]
  tab.click("Undo")
  expect names(tab)[9] == "Bat J" and lost_rows(tab) == 18
}

test "with nothing selected, Delete goes down the list, and back up from its end" {
  tab = open_tab("/")
  tab.press_in("Select Slime F", "delete")
  expect names(tab)[4..6] == ["Mushroom E", "Coin G"]
  tab.press("delete")
  expect names(tab)[4..6] == ["Mushroom E", "Coin H"] and lost_rows(tab) == 4
  tab.press_in("Select Bat K", "delete")
  expect not names(tab).has("Bat K") and focused_row(tab) == ["Bat J"]
}

test "Delete finds a sprite whose letter and picture were another's, at the end of the list" {
  tab = open_tab("/")
  tab.click("Remove Slime B")
  others = names(tab)
  tab.click("Add Slime")
  expect tab.is_visible("Slime B at 27, 53") and lost_rows(tab) == 17
  expect names(tab) == others + ["Slime B"]
  tab.press_in("Select Slime B", "delete")
  expect names(tab) == others and others[..2] == ["Knight A", "Mushroom C"]
  expect tab.is_focused("Select Bat K") and lost_rows(tab) == 8
}

test "outside the rows, Delete removes the selected sprite" {
  tab = open_tab("/")
  tab.click("Knight A at 10, 52")
  tab.focus("Select Bat J")
  outside = each("Next line", "Add Bat")
  tab.press_in(outside, "delete")
  expect names(tab).size == 10 and not names(tab).has("Knight A") and lost_rows(tab) == 8
  expect tab.is_focused(outside)
}

// The list is shuffled and the frame is a later one, so a row's place, its number and its letter
// all differ. In the end Undo has to put the sprites back one at a time.
test "Delete on any part of any row removes just its sprite, whatever is selected" {
  set_time_limit(120s)
  var rng = random.new(each(0..3))
  dragon = example(:cave).scene
  var sprites: List<Sprite> = copy dragon.sprites
  rng.shuffle(edit sprites)
  tab = open_scene(Scene { ..dragon, sprites })
  tab.click("Go to frame 4")

  var rows = sprites.map(sprite => sprite.name()), earlier = List<List<Text>>()
  while not rows.is_empty() {
    at = rng.below(rows.size)
    part = ["Move", "Select", "Remove"][rng.below(3)]
    chosen: List<Text> = match rng.below(3) {
      0 => []
      1 => [rows[at]]
      else => [rows[rng.below(rows.size)]]
    }

    tab.press("escape")
    for name in chosen { tab.click("Select {name}") }

    tab.press_in("{part} {rows[at]}", "delete")
    earlier.push(rows)
    removed = rows.remove(at)
    expect names(tab) == rows
    expect selected(tab) == chosen.filter(name => name != removed)
    expect tab.is_focused(match rows.get(at) else rows.last() {
      some(neighbor) => "{part} {neighbor}"
      none => role(:region, "Search the list")
    })
  }

  for before in earlier.reversed() {
    tab.press("ctrl+z")
    expect names(tab) == before
  }

  expect tab.is_disabled("Undo")
}

test "Delete on a row that has been lifted and moved removes that row's sprite" {
  tab = open_tab("/")
  before = names(tab)
  tab.press_in("Move Mushroom C", "space")
  tab.press("up")
  tab.press("up")
  tab.press("delete")
  expect names(tab) == before.filter(name => name != "Mushroom C")
  expect focused_row(tab) == ["Slime D"]
  tab.press("ctrl+z")
  expect names(tab) == before and tab.is_disabled("Undo")
}

test "a click on a row's number or verdict gives that row the focus, for Delete" {
  tab = open_tab("/")
  before = names(tab)
  tab.click("Knight A at 10, 52")
  tab.click(css(".sprite-list > li:nth-child(10) {each(".rank", ".verdict")}"))
  tab.press("delete")
  expect names(tab) == before.filter(name => name != "Bat J") and focused_row(tab) == ["Bat K"]
}

test "a row that's deleted while the pointer drags it stays deleted, and no other moves" {
  tab = open_tab("/")
  before = names(tab)
  tab.click("Knight A at 10, 52")
  tab.hover(css(".sprite-list > li:nth-child(5) {each(".sortable-handle", ".who", ".verdict")}"))
  tab.pointer_down()
  for y in [80.0, 5.0] { tab.point_at(css(".sprite-list"), 100.0, y) }

  wait(100ms)
  tab.press("delete")
  tab.pointer_up()
  expect names(tab) == before.filter(name => name != "Mushroom E") and selected(tab) == ["Knight A"]
  tab.press("ctrl+z")
  expect names(tab) == before and tab.is_disabled("Undo")
}

test "holding Delete down on a row removes no other sprite" {
  tab = open_tab("/")
  before = names(tab)
  tab.click("Knight A at 10, 52")
  tab.focus("Select Slime F")
  tab.key_down("delete")
  for _ in 0..3 { tab.key_repeat("delete") }

  tab.key_up("delete")
  expect names(tab) == before.filter(name => name != "Slime F")
}

test "the focus stays on its row when Delete is dropped for a save that the tab had missed" {
  tab = open_tab("/")
  before = names(tab)
  tab.store(
    :local,
    "scene",
    json.encode(Scene { ..example(:meadow).scene, limit: 5 }),
    is_heard: false,
  )
  tab.press_in("Select Bat J", "delete")
  expect names(tab) == before
  tab.press("delete")
  expect names(tab) == before.filter(name => name != "Bat J")
}

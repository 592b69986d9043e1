import json
import test_tabs { BrowserTab, css, open_tab, role, wait }
import ../helpers { lost_rows, open_saved }
import ../rules/album { Album }

with test_tabs

const not_read = "Your saved scenes couldn't be read, so these are the examples."
const not_saved = "Your changes couldn't be saved on this device."

fn says(tab: BrowserTab, sentence: Str) -> Bool { tab.has_text(css("body"), sentence) }

test "a save that can't be read is reported until the next change, and its text is kept" {
  tab = open_saved("broken")
  wait(1m)

  // Neither of these changes a scene.
  tab.click("Next line")
  tab.click("4 slots")
  expect says(tab, not_read) and lost_rows(tab) == 18
  tab.click("5 slots")
  expect not says(tab, not_read) and lost_rows(tab) == 4
  expect tab.stored(:local, "scene.unread") == "broken"
  tab.reload()
  expect not says(tab, not_read) and tab.attribute("5 slots", "aria-pressed") == "true"
}

test "dismissing the report leaves the save as it was" {
  tab = open_saved("broken")
  tab.click(each("OK", "Dismiss"))
  expect not says(tab, not_read)
  tab.click("4 slots")
  expect not says(tab, not_read) and tab.stored(:local, "scene") == "broken"
  tab.reload()
  expect says(tab, not_read)
}

test "a first visit reports nothing, and a failed save only that it failed" {
  tab = open_tab("/")
  expect not says(tab, not_read) and not says(tab, not_saved)
  tab.set_storage_full(true)
  tab.click("5 slots")
  expect tab.has_text(role(:alert), not_saved) and not says(tab, not_read)
}

test "a change that can't be saved ends the report too, and the unread text is still kept" {
  tab = open_saved("broken")
  tab.set_storage_full(true)
  tab.click("5 slots")
  expect says(tab, not_saved) and not says(tab, not_read) and lost_rows(tab) == 4
  tab.click("6 slots")
  expect not says(tab, not_read) and lost_rows(tab) == 0
  expect tab.stored(:local, "scene") == "broken"
  tab.set_storage_full(false)
  tab.click("7 slots")
  expect tab.stored(:local, "scene.unread") == "broken"
}

test "a tab that's showing the examples reports a later save before it writes over it" {
  is_heard = each(true, false)
  tab = open_tab("/")
  tab.store(:local, "scene", "broken", is_heard: is_heard)
  if not is_heard { tab.click("5 slots") }
  expect says(tab, not_read) and lost_rows(tab) == 18 and tab.stored(:local, "scene") == "broken"
  tab.click("5 slots")
  expect not says(tab, not_read) and tab.stored(:local, "scene.unread") == "broken"
}

test "a tab that has someone's scenes keeps them, and doesn't call them the examples" {
  tab = open_tab("/")
  tab.press_in("Knight A at 10, 52", "left")
  tab.store(:local, "scene", "broken", is_heard: each(true, false))
  expect tab.is_visible("Knight A at 9, 52") and not says(tab, not_read)
  tab.click("5 slots")
  expect tab.is_visible("Knight A at 9, 52") and not says(tab, not_read)
  expect tab.stored(:local, "scene.unread") == "broken"
}

test "if the unread text changes while it's reported, the newest is kept" {
  tab = open_saved("broken")
  tab.store(:local, "scene", "broken again", is_heard: each(true, false))
  expect says(tab, not_read)
  tab.click("5 slots")
  expect tab.stored(:local, "scene.unread") == "broken again"
}

// Each is tried in the scene that's open, and in one that isn't.
const damages: List<(Text, Text)> = [
  (`"limit":4`, `"limit":9`),
  (`"limit":4,`, ""),
  (`"knight"`, `"wizard"`),
  (`"id":1,`, `"id":0,`),
  (`"y":52`, `"y":79`),
  (`"y":52`, `"y":52,"path":{"trip":12,"x":10,"y":36}`),
  (`"y":52`, `"y":52,"path":{"trip":8,"x":10,"y":67}`),
]

test "damage to any scene is reported, and a good save isn't" {
  set_time_limit(120s)
  var album = Album()
  album.turn_to(:cave)
  good = json.encode(album)
  tab = open_saved(good)
  expect not says(tab, not_read) and tab.is_visible("Remove Dragon B")

  (open, rest) = good.cut_text(`"others"`)
  others = rest else panic("an album has other scenes")
  var texts: List<Text> = [
    "",
    "null",
    "\{}",
    `{"setting":"meadow","limit":99}`,
    good.first_bytes(good.size - 1),
  ]
  for (right, wrong) in damages {
    texts.push(open.replace(right, wrong) + `"others"` + others)
    texts.push(open + `"others"` + others.replace(right, wrong))
  }

  for text in texts {
    tab.store(:local, "scene", text)
    tab.reload()
    expect says(tab, not_read) and lost_rows(tab) == 18
  }
}

test "the report is an alert, and is in view on a phone however far it's scrolled" {
  (width, height) = each((320, 568), (1280, 800))
  tab = open_saved("broken")
  tab.resize(width, height)
  for control in ["Parade", "Add Bat"] {
    tab.focus(control)
    box = tab.bounding_box(css("[role=alert] .toast", showing: not_read))
    expect 0.0 <= box.x and box.x + box.width <= F64(width)
    expect 0.0 <= box.y and box.y + box.height <= F64(height)
  }
}

test "a change in one tab ends the report in the others" {
  first = open_saved("broken")
  open_tab("/").click("5 slots")
  expect not says(first, not_read) and lost_rows(first) == 4
}

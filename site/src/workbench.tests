import json
import random
import test_tabs { BrowserTab, css, open_tab }
import ./helpers { lost_rows, make, open_dragon, open_saved, own_changes }
import ./rules/examples { example }
import ./rules/scene { SceneId }

with test_tabs

test "the scene is kept after a reload" {
  tab = open_tab("/")
  tab.click("Invaders")
  tab.press_in("Alien A at 7, 14", "down")
  tab.reload()
  expect tab.is_visible("Alien A at 7, 15")
}

test "opening another scene can be undone" {
  tab = open_tab("/")
  tab.press_in("Knight A at 10, 52", "left")
  tab.click("Dragon")
  tab.click("Undo")
  expect tab.is_visible("Knight A at 9, 52")
}

test "Start over brings back just this scene's example, and can be undone" {
  tab = open_tab("/")
  expect tab.is_disabled("Start over")
  tab.click("Invaders")
  tab.click("6 slots")
  tab.click("Parade")
  tab.click("8 slots")
  tab.click("Next line")
  tab.click("Start over")
  expect lost_rows(tab) == 18 and tab.is_visible("Line 58") and tab.is_disabled("Start over")
  tab.click("Undo")
  expect lost_rows(tab) == 0
  tab.click("Redo")
  tab.click("Invaders")
  expect lost_rows(tab) == 10
}

test "looking at another scene in a second tab doesn't erase the first one's work" {
  first = open_tab("/")
  first.press_in("Knight A at 10, 52", "left")
  second = open_tab("/")
  second.click("Dragon")
  second.close()
  first.click("Parade")
  expect first.is_visible("Knight A at 9, 52")
}

// Every scene's first sprite is moved up a line at a time, so its place shows whether an edit has
// been lost, or made in the wrong scene.
test "each scene is as it was left, through any choices, reloads and tabs" {
  set_time_limit(120s)
  var rng = random.new(each(0..2))
  tabs = [open_tab("/"), open_tab("/")]
  var open = SceneId.meadow, moves = Map<SceneId, Int>()
  for _ in 0..24 {
    tab = tabs[rng.below(2)]
    match rng.below(6) {
      0 => tab.reload()
      1 | 2 => {
        tab.press_in(css("#sprite-0"), "up")
        moves.get_or_insert(open, 0) += 1
      }

      else => {
        open = SceneId.all[rng.below(SceneId.all.size)]
        tab.click(css(".segmented button", text: open.label))
      }
    }

    first = example(open).scene.sprites[0]
    expected = "{first.name()} at {first.x}, {first.y - (moves.get(open) else 0)}"
    expect tabs.all(each => each.name_of(css("#sprite-0")) == expected)
  }
}

test "Undo in one scene keeps the work in another" {
  tab = open_tab("/")
  for button in ["Invaders", "6 slots", "Parade", "5 slots", "Undo", "Invaders"] {
    tab.click(button)
  }

  expect has_slots(tab, 6) and lost_rows(tab) == 10
  tab.reload()
  expect has_slots(tab, 6) and lost_rows(tab) == 10
}

fn has_slots(tab: BrowserTab, count: Int) -> Bool {
  tab.attribute("{count} slots", "aria-pressed") == "true"
}

// Opens Dragon, in an album where no scene has its example's sprites, limit or priority.
fn open_worked_album() -> BrowserTab {
  var album = Album()
  for scene_id in [SceneId.meadow, :space, :hall, :cave] {
    var edited = example(scene_id).scene
    edited.edit_sprite(1, sprite => sprite.moved_to(:home, 50, 5))
    edited.limit = 7
    edited.priority.stride = 4
    album.put(edited)
  }

  open_saved(json.encode(album))
}

fn saved_album(tab: BrowserTab) -> Album {
  json.decode<Album>(tab.stored(:local, "scene") else panic("nothing has been saved"))
}

fn scenes_apart_from(scene_id: SceneId, album: Album) -> List<Scene> {
  scenes = [album.open.value] + album.others
  scenes.filter(other => other.id != scene_id).sorted_by(other => Int(other.id))
}

test "no change touches another scene, and Undo and Redo change just what it did" {
  set_time_limit(120s)
  tab = open_worked_album()
  before = saved_album(tab)
  for change in own_changes.filter(change => change is not :undo | :redo) {
    make(change, tab)
    after = saved_album(tab)
    expect after != before and scenes_apart_from(:cave, after) == scenes_apart_from(:cave, before)
    for (button, expected) in [("Undo", before), ("Redo", after), ("Undo", before)] {
      tab.click(button)
      expect saved_album(tab) == expected
    }
  }
}

// `versions` has every album that Undo or Redo can get to, and `at` is the present one's place.
test "Undo and Redo retrace any run of changes, across all the scenes" {
  set_time_limit(120s)
  var rng = random.new(each(0..2))
  tab = open_worked_album()
  var versions: List<Album> = [saved_album(tab)], at = 0
  for _ in 0..4 {
    for _ in 0..4 {
      match rng.below(3) {
        0 => tab.press_in(css("#sprite-0"), "up")
        1 => tab.click("{2 + rng.below(7)} slots")
        else =>
          tab.click(css(".segmented button", text: SceneId.all[rng.below(SceneId.all.size)].label))
      }

      (before, after) = (copy versions[at], saved_album(tab))
      edited = before.open.value.id
      expect scenes_apart_from(edited, after) == scenes_apart_from(edited, before)
      if after != before {
        at += 1
        versions = versions[..at] + [after]
      }
    }

    back_to = rng.below(at + 1)
    for goal in [back_to, back_to + rng.below(versions.size - back_to)] {
      while at != goal {
        make(if goal < at { :undo } else { :redo }, tab)
        at += if goal < at { -1 } else { 1 }
        expect saved_album(tab) == versions[at]
      }
    }
  }
}

test "two tabs share the scene, and neither can undo the other's work" {
  first = open_tab("/")
  second = open_tab("/")
  first.click("5 slots")
  second.press_in("Knight A at 10, 52", "left")
  expect first.is_visible("Knight A at 9, 52") and first.is_disabled("Undo")
  expect lost_rows(second) == 4
}

test "a tab that slept through another's save doesn't overwrite it" {
  tab = open_tab("/")
  var newer = example(:meadow).scene
  newer.edit_sprite(0, sprite => sprite.moved_to(:home, 50, 5))
  tab.store(:local, "scene", json.encode(newer), is_heard: false)
  tab.click("6 slots")
  tab.reload()
  expect tab.is_visible("Knight A at 50, 5")
}

test "no change is made to a scene that the person hasn't seen" {
  set_time_limit(120s)
  change = each(own_changes)
  tab = open_dragon()
  var newer = example(:cave).scene
  newer.edit_sprite(9, sprite => sprite.moved_to(:home, 50, 5))
  tab.store(:local, "scene", json.encode(newer), is_heard: false)
  make(change, tab)
  expect tab.stored(:local, "scene") == json.encode(newer)
  expect tab.is_visible("Fireball J at 50, 5")
  expect tab.is_disabled("Undo") and tab.is_disabled("Redo")

  // Now that they've seen it, they can change it.
  make(change, tab)
  expect tab.is_enabled("Undo") == (change is not :undo | :redo)
}

test "a tab that slept on one scene doesn't overwrite the work in another" {
  tab = open_tab("/")
  awake = open_tab("/", browser: "awake")
  for button in ["Dragon", "2 slots", "Parade"] { awake.click(button) }

  tab.store(:local, "scene", awake.stored(:local, "scene"), is_heard: false)
  tab.click("6 slots")
  tab.reload()
  expect has_slots(tab, 4) and lost_rows(tab) == 18
  tab.click("Dragon")
  expect has_slots(tab, 2) and lost_rows(tab) == 66
}

// Each way in which two saves of a scene can differ.
type Difference = place | trip | picture | order | count | limit | method | stride | pinned

fn differ(edit arranged: Scene, difference: Difference) {
  match difference {
    :place => arranged.edit_sprite(1, sprite => sprite.moved_to(:home, 51, 5))
    :trip => arranged.edit_sprite(1, sprite => sprite.with_trip(16))
    :picture => arranged.edit_sprite(1, sprite => sprite.with_kind(:rocket))
    :order => arranged.sprites = arranged.sprites.reversed()
    :count => arranged.remove(6)
    :limit => arranged.limit = 1
    :method => arranged.priority.method = if arranged.priority.method == :flip {
      :rotate
    } else {
      :flip
    }
    :stride => arranged.priority.stride = 5
    :pinned => arranged.priority.pinned = 3
  }
}

test "no change overwrites a missed save, whichever scene it's in and however small it is" {
  set_time_limit(120s)
  scene_id = each(SceneId.all)
  tab = open_worked_album()
  start = tab.stored(:local, "scene")
  for number, change in own_changes {
    tab.store(:local, "scene", start)
    if change is :undo | :redo { make(:limit, tab) }
    if change == :redo { make(:undo, tab) }

    var newer = saved_album(tab)
    difference = Difference.all[(number + Int(scene_id)) % Difference.all.size]
    match newer.others.find_where(other => other.id == scene_id) {
      some(at) => differ(edit newer.others[at], difference)
      none => differ(edit newer.open.value, difference)
    }

    tab.store(:local, "scene", json.encode(newer), is_heard: false)
    make(change, tab)
    expect saved_album(tab) == newer and tab.is_disabled("Undo") and tab.is_disabled("Redo")
  }
}

test "the scene can still be changed when it can't be saved" {
  tab = open_tab("/")
  tab.click("3 slots")
  tab.set_storage_full(true)
  tab.click("5 slots")
  expect lost_rows(tab) == 4

  // The older scene that's still in storage isn't taken for another tab's work.
  tab.click("6 slots")
  expect lost_rows(tab) == 0
  tab.click("Undo")
  expect lost_rows(tab) == 4
}

// This is what the page saved before sprites had paths, after a click on Haunted hall.
const hall_without_paths = `{"setting":"hall","sprites":[{"id":0,"kind":"bubble","x":14,"y":42},{"id":1,"kind":"coin","x":18,"y":46},{"id":2,"kind":"ghost","x":53,"y":44},{"id":3,"kind":"knight","x":60,"y":52},{"id":4,"kind":"bubble","x":98,"y":40},{"id":5,"kind":"coin","x":102,"y":44},{"id":6,"kind":"ghost","x":78,"y":36}],"limit":4,"priority":{"method":"fixed","stride":1,"pinned":0},"others":[{"setting":"meadow","sprites":[{"id":0,"kind":"knight","x":10,"y":52},{"id":1,"kind":"slime","x":19,"y":56},{"id":2,"kind":"mushroom","x":44,"y":54},{"id":3,"kind":"slime","x":63,"y":50},{"id":4,"kind":"mushroom","x":83,"y":54},{"id":5,"kind":"slime","x":104,"y":56},{"id":6,"kind":"coin","x":30,"y":24},{"id":7,"kind":"coin","x":42,"y":20},{"id":8,"kind":"coin","x":54,"y":24},{"id":9,"kind":"bat","x":72,"y":20},{"id":10,"kind":"bat","x":104,"y":22}],"limit":4,"priority":{"method":"fixed","stride":1,"pinned":0}}]}`

test "a scene that was saved before there were paths opens as it was, until Start over" {
  tab = open_saved(hall_without_paths)
  expect tab.is_visible("Ghost G at 78, 36") and tab.count(css(".toast")) == 0
  expect tab.is_visible("Frame 1 of 1") and lost_rows(tab) == 14
  tab.click("Start over")
  tab.click("Select Ghost G")
  expect tab.is_visible("Ghost G goes from 78, 36 to 78, 20 and back.")
  expect tab.is_visible("Frame 1 of 16")
}

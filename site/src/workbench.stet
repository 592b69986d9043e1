// The scene that's being worked on, and every way of changing it.
import storage
import extra/sortable
import extra/undo
import ./rules/album { Album }
import ./rules/cast { Kind }
import ./rules/console { Limit }
import ./rules/examples { example }
import ./rules/film { Film }
import ./rules/motion { End, Trip }
import ./rules/priority { Method, Pinned, Stride }
import ./rules/scene { Scene, SceneId }
import ./rules/sprite { Sprite, SpriteId }

data Carried { id: SpriteId, end: End, x: Int, y: Int }

live saved = storage.slot("scene", Album(), on.outside_change: follow_other_tab())
var history = undo.History<Album>.new()

// A sprite that's being dragged is shown in its new place, but nothing is saved until it's put
// down. So a drag is one step to undo, and one that's interrupted leaves no trace. Any change to
// the scene interrupts it.
var carried: Carried? = none

pub var selected: SpriteId? = none

pub live scene = with_carried(@saved.value.open.value)
pub live film = Film(@scene)
pub live selected_sprite = if @selected is some(id) { @scene.sprite(id) } else { none }
pub live can_undo = @history.can_undo()
pub live can_redo = @history.can_redo()
pub live can_start_over = @scene != example(@scene.id).scene
pub live is_carrying = @carried is not none

// Whether the examples stand in for scenes that couldn't be read. A change ends that, even if its
// save fails and leaves the unread text where it was.
pub live is_standing_in = @saved.is_unreadable and @saved.found is none

// The history is cleared so that Undo can't erase the other tab's work.
fn follow_other_tab() {
  @history.clear()
  put_back()
}

fn with_carried(take base: Scene) -> Scene {
  if @carried is some(held) {
    base.edit_sprite(held.id, sprite => sprite.moved_to(held.end, held.x, held.y))
  }

  base
}

// A change goes in by the narrowest of these three that fits, and each calls the next.
fn change_sprite(id: SpriteId, edited: fn(Sprite) -> Sprite) {
  change_open_scene(it => it.edit_sprite(id, edited))
}

fn change_open_scene(make_change: fn(edit Scene)) {
  change_whole_album(album => {
    var next = copy album.open.value
    make_change(edit next)
    album.put(next)
  })
}

// This makes the change one step to undo.
fn change_whole_album(make_change: fn(edit Album)) {
  save_unless_stale(next => @history.change(edit next, make_change))
}

pub fn undo_change() { save_unless_stale(next => _ = @history.undo(edit next)) }

pub fn redo_change() { save_unless_stale(next => _ = @history.redo(edit next)) }

// Every save goes through here. A frozen tab isn't told of other tabs' saves, so this looks first.
// If it has missed one, the change was meant for a scene that's gone, and the page just catches up.
fn save_unless_stale(make_change: fn(edit Album)) {
  put_back()
  seen = copy @saved.value
  was_standing_in = @is_standing_in
  @saved.read_again()
  if @saved.value != seen { return }

  // A missed save that can't be read gives the examples, which may be just what was seen.
  if @is_standing_in and not was_standing_in { return }

  var next = copy seen
  make_change(edit next)
  if next != seen { @saved.set(next) }
}

pub fn open(scene_id: SceneId) {
  change_whole_album(album => album.turn_to(scene_id))
  @selected = none
}

pub fn start_over() {
  change_open_scene(it => it = example(it.id).scene)
  @selected = none
}

pub fn set_limit(limit: Limit) { change_open_scene(it => it.limit = limit) }

pub fn set_method(method: Method) { change_open_scene(it => it.priority.method = method) }

pub fn set_stride(stride: Stride) { change_open_scene(it => it.priority.stride = stride) }

pub fn set_pinned(pinned: Pinned) { change_open_scene(it => it.priority.pinned = pinned) }

pub fn set_trip(id: SpriteId, trip: Trip?) { change_sprite(id, sprite => sprite.with_trip(trip)) }

pub fn set_kind(id: SpriteId, kind: Kind) { change_sprite(id, sprite => sprite.with_kind(kind)) }

pub fn add(kind: Kind, line: Int) {
  var added: SpriteId? = none
  change_open_scene(it => added = it.add(kind, line))
  @selected = added
}

pub fn remove(id: SpriteId) {
  change_open_scene(it => it.remove(id))
  if @selected == id { @selected = none }
}

pub fn reorder(drop: sortable.Move<SpriteId>) {
  var sprites: List<Sprite> = copy @saved.value.open.value.sprites
  drop.apply(edit sprites, sprite => sprite.id)

  // allow(slow-guard): There are at most sixteen sprites to check.
  change_open_scene(it => it.sprites = sprites)
}

pub fn select(id: SpriteId?) { @selected = id }

pub fn nudge(id: SpriteId, end: End, across: Int, down: Int) {
  change_sprite(id, sprite => {
    (x, y) = sprite.place_of(end)
    sprite.moved_to(end, x + across, y + down)
  })

  @selected = id
}

pub fn pick_up(sprite: Sprite, end: End) {
  (x, y) = sprite.place_of(end)
  @carried = Carried { id: sprite.id, end, x, y }
}

// This does nothing once the drag has been interrupted.
pub fn carry_to(x: Int, y: Int) { @carried = @carried.map(held => Carried { ..held, x, y }) }

pub fn put_down() {
  held = @carried else return
  change_sprite(held.id, sprite => sprite.moved_to(held.end, held.x, held.y))
}

pub fn put_back() { @carried = none }

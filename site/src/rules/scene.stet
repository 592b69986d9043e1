// Everything that a person can arrange: the sprites, their order, and the console's settings.
import json { Json }
import ./backdrops
import ./cast { Kind }
import ./console { Limit, ScreenPixels, max_sprites, screen_height, screen_width }
import ./priority { Priority, the_cycle_repeats }
import ./sprite { Sprite, SpriteId, have_distinct_ids }

// Which of the four scenes this is.
pub table SceneId | label: Str {
  meadow          | "Parade"
  cave            | "Dragon"
  space           | "Invaders"
  hall            | "Haunted hall"
}

pub SceneId is Json

pub type SpriteList = List<Sprite> where it.size <= max_sprites and have_distinct_ids(it)

pub data Scene { id: SceneId, sprites: SpriteList, limit: Limit, priority: Priority }

// Saves have always called the id "setting".
pub Scene is Json { id as "setting" }

pub fn Scene.backdrop(self) -> read ScreenPixels {
  match @id {
    :meadow => backdrops.meadow
    :cave => backdrops.cave
    :space => backdrops.space
    :hall => backdrops.hall
  }
}

pub fn Scene.sprite(self, id: SpriteId) -> Sprite? {
  @sprites.first_where(sprite => sprite.id == id)
}

// Where the sprites are in a frame, in the list's order. Frames are numbered from 0.
pub fn Scene.sprites_in(self, frame: Size) -> List<Sprite> {
  claim result.size == @sprites.size
  claim every at, sprite in @sprites { result[at] == sprite.in_frame(frame) }

  @sprites.map(sprite => sprite.in_frame(frame))
}

// The sprites as the console searches them in a frame.
pub fn Scene.order(self, frame: Size) -> List<Sprite> {
  claim have_distinct_ids(result) and is_permutation(result, @sprites_in(frame))

  @priority.order(@sprites_in(frame), frame)
}

pub fn Scene.is_still(self) -> Bool {
  claim result == every sprite in @sprites { sprite.path is none }

  @sprites.all(sprite => sprite.path is none)
}

// How many frames pass before the order comes round again.
pub fn Scene.order_cycle(self) -> Int { @priority.cycle(@sprites.size) }

// Whether the order and every path have come round after this many frames.
spec fn Scene.repeats_after(self, frames: Int) -> Bool {
  frames % @priority.cycle(@sprites.size) == 0 and every sprite in @sprites {
    if sprite.path is some(path) { frames % path.trip == 0 }
  }
}

// How many frames pass before the whole scene repeats.
pub fn Scene.cycle(self) -> Int {
  claim 1 <= result <= 480 and @repeats_after(result)
  claim every fewer in 1..result { not @repeats_after(fewer) }
  claim if @is_still() { result == @priority.cycle(@sprites.size) }

  // Each trip divides the longer ones.
  least_common_multiple(@order_cycle(), @longest_trip())
}

// This is 1 if nothing moves.
fn Scene.longest_trip(self) -> Int {
  claim result is 1 | 8 | 16 | 32
  claim result == 1 or any sprite in @sprites { sprite.path?.trip == result }
  claim every sprite in @sprites {
    if sprite.path is some(path) { path.trip <= result }
  }

  @sprites.map(sprite => sprite.path?.trip else 1).max() else 1
}

fn least_common_multiple(orders: Int, trip: Int) -> Int {
  proved require 1 <= orders <= max_sprites, trip is 1 | 8 | 16 | 32
  claim orders <= result <= 480 and result % orders == 0 and result % trip == 0
  claim every fewer in 1..result { fewer % orders != 0 or fewer % trip != 0 }

  for rounds in 1..trip {
    if rounds * orders % trip == 0 { return rounds * orders }
  }

  trip * orders
}

// A cycle leaves nothing out: however long the game runs, each frame repeats one of the cycle's.
pub proof fn the_scene_repeats(scene: Scene, frame: Size) {
  spec again = frame % scene.cycle()
  claim scene.order(frame) == scene.order(again)

  prove every sprite in scene.sprites { sprite.in_frame(frame) == sprite.in_frame(again) } by {
    if sprite.path is some(path) { same_remainder(frame, scene.cycle(), path.trip) }
  }

  prove scene.sprites_in(frame) == scene.sprites_in(again)
  same_remainder(frame, scene.cycle(), scene.order_cycle())
  the_cycle_repeats(scene.priority, scene.sprites_in(frame), frame)
  the_cycle_repeats(scene.priority, scene.sprites_in(frame), again)
}

proof fn same_remainder(frame: Size, cycle: Int, part: Int) {
  require 1 <= part <= 32, cycle >= 1, cycle % part == 0
  claim frame % cycle % part == frame % part
}

// Editing a sprite changes nothing else in the scene, not even its place in the list.
pub fn Scene.edit_sprite(edit self, id: SpriteId, edited: fn(Sprite) -> Sprite) {
  claim self == Scene { ..old self, sprites: @sprites }
  claim @sprites.size == old @sprites.size
  claim every at, sprite in old @sprites {
    @sprites[at] == if sprite.id == id { edited(sprite) } else { sprite }
  }

  at = @sprites.find_where(sprite => sprite.id == id) else return
  @sprites[at] = edited(@sprites[at])
}

// Adds a sprite at the end of the list, across `line`, where there's most room. Returns none if the
// list is full.
pub fn Scene.add(edit self, kind: Kind, line: Int) -> SpriteId? {
  claim if result is some(added) {
    @sprites.size == old @sprites.size + 1
      and @sprites[..old @sprites.size] == old @sprites
      and @sprites[old @sprites.size].id == added
  } else {
    identical(self, old self)
  }

  id = try @free_id()
  art = kind.art()
  y = line - art.rows.size / 2
  places = List.filled_by(screen_width - art.width + 1, x => Sprite(id, kind, x, y))

  // allow(slow-guard): There are at most sixteen sprites to check.
  @sprites.push(places.max_by(place => @room_around(place)) else panic("every sprite fits"))
  id
}

fn Scene.free_id(self) -> SpriteId? {
  for id in 0..max_sprites {
    if @sprite(id) is none { return id }
  }

  none
}

// Roughly how far it is to the nearest other sprite, or to a side of the screen.
fn Scene.room_around(self, place: Sprite) -> Int {
  to_side = min(place.x, screen_width - place.x - place.width()) + place.width()
  distances = @sprites.map(other => max((other.x - place.x).abs(), (other.y - place.y).abs()))
  min(to_side, distances.min() else screen_height)
}

pub fn Scene.remove(edit self, id: SpriteId) {
  claim @sprites == old @sprites.filter(sprite => sprite.id != id)

  // allow(slow-guard): There are at most sixteen sprites to check.
  @sprites = @sprites.filter(sprite => sprite.id != id)
}

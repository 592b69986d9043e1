// A picture at a place on the screen, and any path that it moves along.
import json { Json }
import ./cast { Kind }
import ./console { Color, Column, Line, max_sprites, screen_height, screen_width }
import ./motion { End, SpritePath, Trip, along }

pub type SpriteId = Int where 0 <= it < max_sprites

// How far a new path's far end is from home.
const first_hop = 16

// x and y are its top left corner, at home if it has a path. The whole of it is always on the
// screen.
pub data Sprite { key id: SpriteId, kind: Kind, x: Column, y: Line, path: SpritePath? = none }
  where x + kind.art().width <= screen_width
    and y + kind.art().rows.size <= screen_height
    and far_end_fits(kind, path)

fn far_end_fits(kind: Kind, path: SpritePath?) -> Bool {
  far = path else return true
  far.x + kind.art().width <= screen_width and far.y + kind.art().rows.size <= screen_height
}

pub Sprite is Json

// Puts a sprite as near to (x, y) as it can be while it's all on the screen.
pub fn Sprite.new(id: SpriteId, kind: Kind, x: Int, y: Int) -> Sprite {
  claim result.id == id and result.kind == kind and result.path is none
  claim if 0 <= x <= screen_width - kind.art().width { result.x == x }
  claim if 0 <= y <= screen_height - kind.art().rows.size { result.y == y }

  art = kind.art()
  Sprite {
    id,
    kind,
    x: x.clamp(0, screen_width - art.width),
    y: y.clamp(0, screen_height - art.rows.size),
  }
}

pub fn Sprite.width(self) -> Int { @kind.art().width }

pub fn Sprite.height(self) -> Int { @kind.art().rows.size }

// The sprite as the console sees it in a frame: at that frame's place, with no path.
pub fn Sprite.in_frame(self, frame: Size) -> Sprite {
  claim result.id == @id and result.kind == @kind and result.path is none
  claim result.x + @width() <= screen_width and result.y + @height() <= screen_height
  claim if @path is some(far) {
    result.x == along(@x, far.x, far.trip, frame) and result.y == along(@y, far.y, far.trip, frame)
  } else {
    result == self
  }

  far = @path else return self
  Sprite {
    ..self,
    x: along(@x, far.x, far.trip, frame),
    y: along(@y, far.y, far.trip, frame),
    path: none,
  }
}

// Whether its far end is higher than its home.
pub fn Sprite.goes_up(self) -> Bool {
  claim if result { @path is some(far) and @in_frame(far.trip / 2).y < @y }
  claim if not result {
    every frame: Size { @in_frame(frame).y >= @y }
  }

  @path is some(far) and far.y < @y
}

// The top left corner at one end. A sprite that's still has only its home.
pub fn Sprite.place_of(self, end: End) -> (Int, Int) {
  if end == :far and @path is some(far) { (far.x, far.y) } else { (@x, @y) }
}

// Puts one end as near to (x, y) as it can be while both ends are all on the screen. Home takes the
// whole path along, and the far end moves alone.
pub fn Sprite.moved_to(self, end: End, x: Int, y: Int) -> Sprite {
  claim result.id == @id and result.kind == @kind and result.path?.trip == @path?.trip
  claim if end == :home and @path is none { result == Sprite(@id, @kind, x, y) }
  claim if end == :home and @path is some(far) {
    result.path is some(moved)
      and is_shifted(@x, far.x, x, screen_width - @width(), result.x, moved.x)
      and is_shifted(@y, far.y, y, screen_height - @height(), result.y, moved.y)
  }

  claim if end == :far { result == Sprite { ..self, path: result.path } }
  claim if end == :far and result.path is some(far) {
    far.x == x.clamp(0, screen_width - @width()) and far.y == y.clamp(0, screen_height - @height())
  }

  place = Sprite(@id, @kind, x, y)
  far = @path else return if end == :home { place } else { self }
  if end == :far {
    return Sprite { ..self, path: SpritePath { ..far, x: place.x, y: place.y } }
  }

  across = shift(@x, far.x, x, screen_width - @width())
  down = shift(@y, far.y, y, screen_height - @height())
  Sprite {
    ..self,
    x: @x + across,
    y: @y + down,
    path: SpritePath { ..far, x: far.x + across, y: far.y + down },
  }
}

// How far home can go towards `wanted`, with both ends staying between 0 and `last`.
fn shift(home: Column, far: Column, wanted: Int, last: Int) -> Int {
  require home <= last, far <= last

  wanted.clamp(home - min(home, far), home + last - max(home, far)) - home
}

// Whether both ends moved alike, and home got to `wanted` unless an end met the edge on that side.
spec fn is_shifted(
  home: Int,
  far: Int,
  wanted: Int,
  last: Int,
  new_home: Int,
  new_far: Int,
) -> Bool {
  new_far - new_home == far - home
    and (new_home == wanted
      or (wanted < new_home and min(new_home, new_far) == 0)
      or (wanted > new_home and max(new_home, new_far) == last))
}

// With no trip, the sprite stays at home.
pub fn Sprite.with_trip(self, trip: Trip?) -> Sprite {
  claim result == Sprite { ..self, path: result.path }
  claim result.path?.trip == trip
  claim if result.path is some(far) {
    if @path is some(before) {
      far.x == before.x and far.y == before.y
    } else {
      far.x == @x and far.y == if @y - 16 >= 0 { @y - 16 } else { @y + 16 }
    }
  }

  frames = trip else return Sprite { ..self, path: none }
  if @path is some(far) {
    return Sprite { ..self, path: SpritePath { ..far, trip: frames } }
  }

  y = if @y >= first_hop { @y - first_hop } else { @y + first_hop }
  Sprite { ..self, path: SpritePath { trip: frames, x: @x, y } }
}

// The new picture stands where the old one stood, at each end of the path. An end where it would
// cross an edge moves in just far enough to fit.
pub fn Sprite.with_kind(self, kind: Kind) -> Sprite {
  claim result.id == @id and result.kind == kind and result.path?.trip == @path?.trip
  claim stands_in(@kind, @x, @y, kind, result.x, result.y)
  claim if @path is some(far) {
    result.path is some(moved) and stands_in(@kind, far.x, far.y, kind, moved.x, moved.y)
  }

  claim if kind == @kind { result == self }

  down = @height() - kind.art().rows.size
  home = Sprite(@id, kind, @x, @y + down)
  far = @path else return home
  place = Sprite(@id, kind, far.x, far.y + down)
  Sprite { ..home, path: SpritePath { ..far, x: place.x, y: place.y } }
}

// Whether the two pictures have the same bottom left corner, but for where an edge is in the way.
spec fn stands_in(kind: Kind, x: Int, y: Int, new_kind: Kind, new_x: Int, new_y: Int) -> Bool {
  bottom = y + kind.art().rows.size
  new_bottom = new_y + new_kind.art().rows.size
  (new_x == x or (new_x < x and new_x + new_kind.art().width == screen_width))
    and (new_bottom == bottom or (new_bottom > bottom and new_y == 0))
}

// If there's room for the new picture at both ends, the sprite doesn't jump in any frame, and
// swapping back leaves no trace.
pub proof fn a_swap_that_fits_stays_put(sprite: Sprite, kind: Kind, frame: Size) {
  spec art = kind.art()

  require max(sprite.x, sprite.path?.x else sprite.x) + art.width <= screen_width
  require min(sprite.y, sprite.path?.y else sprite.y) + sprite.height() >= art.rows.size

  spec before = sprite.in_frame(frame)
  spec after = sprite.with_kind(kind).in_frame(frame)
  claim after.x == before.x and after.y + after.height() == before.y + before.height()
  claim sprite.with_kind(kind).with_kind(sprite.kind) == sprite
}

// Sprites go by letters, since numbers are used for their order.
pub fn Sprite.name(self) -> Text { "{@kind.label} {Char(u8('A') + u8(@id))}" }

// Whether the sprite is eligible for a slot on this line.
pub fn Sprite.is_on(self, line: Int) -> Bool { @y <= line < @y + @height() }

// Whether the pixel is inside the sprite's box, even if it's transparent.
pub fn Sprite.contains(self, x: Int, line: Int) -> Bool { @is_on(line) and @x <= x < @x + @width() }

// This is none where the sprite is transparent, and outside its box.
pub fn Sprite.color_at(self, x: Int, line: Int) -> Color? {
  claim if result is not none { @contains(x, line) }
  claim if result is not none {
    0 <= x - @x < @kind.art().width and 0 <= line - @y < @kind.art().rows.size
  }

  if not @contains(x, line) { return none }
  @kind.art().rows[line - @y][x - @x]
}

// What the sprite has at each of `count` pixels of a line, starting at `left`.
pub fn Sprite.pixels_on(self, line: Int, left: Int, count: Int) -> List<Color?> {
  List.filled_by(count, offset => @color_at(left + offset, line))
}

// Each pixel of the drawing is on the screen, as far from the sprite's corner as from the
// drawing's.
pub proof fn shows_its_drawing(sprite: Sprite, across: Size, down: Size) {
  spec art = sprite.kind.art()

  require across < art.width, down < art.rows.size

  claim sprite.x + across < screen_width and sprite.y + down < screen_height
  claim sprite.color_at(sprite.x + across, sprite.y + down) == art.rows[down][across]
}

// A sprite never takes a slot, or loses a row, on a line where it has nothing to show. And it's
// never passed over on a line where it has.
pub proof fn is_on_just_the_lines_it_colors(sprite: Sprite, line: Int) {
  claim sprite.is_on(line) == any x in 0..screen_width { sprite.color_at(x, line) is not none }
  claim if sprite.is_on(line) { 0 <= line < screen_height }
}

pub fn have_distinct_ids(sprites: [Sprite]) -> Bool {
  claim result == every later in 0..sprites.size {
    every earlier in 0..later { sprites[earlier].id != sprites[later].id }
  }

  for later, sprite in sprites {
    if sprites[..later].any(earlier => earlier.id == sprite.id) { return false }
  }

  true
}

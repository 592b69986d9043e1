// A picture at a place on the screen.
import json { Json }
import ./cast { Kind }
import ./console { Color, Column, Line, max_sprites, screen_height, screen_width }

pub type SpriteId = Int where 0 <= it < max_sprites

// x and y are its top left corner. The whole of it is always on the screen.
pub data Sprite { key id: SpriteId, kind: Kind, x: Column, y: Line }
  where x + kind.art().width <= screen_width and y + kind.art().rows.size <= screen_height

pub Sprite is Json

// Puts a sprite as near to (x, y) as it can be while it's all on the screen.
pub fn Sprite.new(id: SpriteId, kind: Kind, x: Int, y: Int) -> Sprite {
  claim result.id == id and result.kind == kind
  claim if 0 <= x <= screen_width - kind.art().width { result.x == x }
  claim if 0 <= y <= screen_height - kind.art().rows.size { result.y == y }

  art = kind.art()
  Sprite {
    id,
    kind,
    x: x.clamp(0, screen_width - art.width),
    y: y.clamp(0, screen_height - art.rows.size),
  }
}

pub fn Sprite.width(self) -> Int { @kind.art().width }

pub fn Sprite.height(self) -> Int { @kind.art().rows.size }

// Sprites go by letters, since numbers are used for their order.
pub fn Sprite.name(self) -> Text { "{@kind.label} {Char(u8('A') + u8(@id))}" }

// Whether the sprite is eligible for a slot on this line.
pub fn Sprite.is_on(self, line: Int) -> Bool { @y <= line < @y + @height() }

// Whether the pixel is inside the sprite's box, even if it's transparent.
pub fn Sprite.contains(self, x: Int, line: Int) -> Bool { @is_on(line) and @x <= x < @x + @width() }

// This is none where the sprite is transparent, and outside its box.
pub fn Sprite.color_at(self, x: Int, line: Int) -> Color? {
  claim if result is not none { @contains(x, line) }
  claim if result is not none {
    0 <= x - @x < @kind.art().width and 0 <= line - @y < @kind.art().rows.size
  }

  if not @contains(x, line) { return none }
  @kind.art().rows[line - @y][x - @x]
}

// What the sprite has at each of `count` pixels of a line, starting at `left`.
pub fn Sprite.pixels_on(self, line: Int, left: Int, count: Int) -> List<Color?> {
  List.filled_by(count, offset => @color_at(left + offset, line))
}

// Each pixel of the drawing is on the screen, as far from the sprite's corner as from the
// drawing's.
pub proof fn shows_its_drawing(sprite: Sprite, across: Size, down: Size) {
  spec art = sprite.kind.art()

  require across < art.width, down < art.rows.size

  claim sprite.x + across < screen_width and sprite.y + down < screen_height
  claim sprite.color_at(sprite.x + across, sprite.y + down) == art.rows[down][across]
}

// A sprite never takes a slot, or loses a row, on a line where it has nothing to show. And it's
// never passed over on a line where it has.
pub proof fn is_on_just_the_lines_it_colors(sprite: Sprite, line: Int) {
  claim sprite.is_on(line) == any x in 0..screen_width { sprite.color_at(x, line) is not none }
  claim if sprite.is_on(line) { 0 <= line < screen_height }
}

pub fn have_distinct_ids(sprites: [Sprite]) -> Bool {
  claim result == every later in 0..sprites.size {
    every earlier in 0..later { sprites[earlier].id != sprites[later].id }
  }

  for later, sprite in sprites {
    if sprites[..later].any(earlier => earlier.id == sprite.id) { return false }
  }

  true
}

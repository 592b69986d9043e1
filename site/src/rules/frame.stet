// One whole picture, and a record of what was left out of it.
import ./console { Color, Column, Limit, Line, ScreenPixels, screen_height, screen_width }
import ./scanline {
  Search, color_of, excess, first_eligible, is_left_out, search, slots_agree_with_the_list,
}
import ./sprite { Sprite, SpriteId, have_distinct_ids }

// A sprite's rank is its position in `order`. There's a search for each line.
pub type Frame {
  pub readonly order: List<Sprite>,
  pub readonly limit: Limit,
  pub readonly searches: List<Search>,
  pub readonly pixels: ScreenPixels,
}
  claim @searches.size == screen_height
  claim every found in @searches { found.slots.size <= @limit }
  claim every line, found in @searches { found.slots == first_eligible(@order, line, @limit) }
  claim every found in @searches { found.verdicts.size == @order.size }
  claim every line, found in @searches { found.dropped_count() == excess(@order, line, @limit) }
  claim every line, found in @searches {
    every rank, sprite in @order {
      (found.verdicts[rank] == :dropped) == is_left_out(sprite, found.slots, line)
    }
  }

pub fn Frame.draw(order: [Sprite], limit: Limit, backdrop: ScreenPixels) -> Frame {
  require have_distinct_ids(order)
  claim result.order == order and result.limit == limit

  // Nothing reaches the picture but the backdrop and the sprites that have slots.
  claim every line in 0..screen_height {
    every x in 0..screen_width {
      result.pixels[line][x] == color_of(result.searches[line].slots, x, line, backdrop[line][x])
    }
  }

  searches = List.filled_by(screen_height, line => search(order, line, limit))
  pixels =
    List.filled_by(screen_height, line => draw_line(searches[line].slots, line, backdrop[line]))
  Frame { order, limit, searches, pixels }
}

fn draw_line(slots: [Sprite], line: Int, backdrop: [Color]) -> List<Color> {
  List.filled_by(backdrop.size, x => color_of(slots, x, line, backdrop[x]))
}

// Whether the sprite is among those that this line of the picture is drawn from.
pub spec fn Frame.draws(self, sprite: Sprite, line: Int) -> Bool {
  claim if result { sprite.is_on(line) }

  0 <= line < screen_height and @searches[line].slots.has(sprite)
}

// The lines on which one of this frame's sprites lost its row, from the top down.
pub fn Frame.lost_lines(self, sprite: Sprite) -> List<Int> {
  require @order.has(sprite)
  claim result
    == range_list(0, screen_height).filter(line => is_left_out(sprite, @searches[line].slots, line))
  claim every line in 0..screen_height {
    result.has(line) == (sprite.is_on(line) and not @draws(sprite, line))
  }

  rank = @order.find(sprite) else never
  var lost = List<Int>()
  for line, found in @searches {
    invariant lost
      == range_list(0, line).filter(above => is_left_out(sprite, @searches[above].slots, above))

    if found.verdicts[rank] == :dropped { lost.push(line) }
  }

  lost
}

// How many rows all the sprites lost together.
pub fn Frame.lost_rows(self) -> Int {
  claim result == range_list(0, screen_height)
    .sum(line => @order.count(sprite => is_left_out(sprite, @searches[line].slots, line)))
  claim result == total_excess(@order, @limit)

  @searches.sum(found => found.dropped_count())
}

// How many rows can't fit, whichever sprites they belong to.
pub spec fn total_excess(sprites: [Sprite], limit: Limit) -> Int {
  range_list(0, screen_height).sum(line => excess(sprites, line, limit))
}

// No order of the same sprites loses more rows than another, or fewer.
pub proof fn same_excess(order: [Sprite], sprites: [Sprite], limit: Limit) {
  require is_permutation(order, sprites)
  claim total_excess(order, limit) == total_excess(sprites, limit)
}

// Nothing goes missing without being counted. A pixel is what a console with a slot for every
// sprite would draw, unless it's in a row that's reported as lost.
pub proof fn only_lost_rows_are_missing(
  order: [Sprite],
  limit: Limit,
  backdrop: ScreenPixels,
  x: Column,
  line: Line,
) {
  require have_distinct_ids(order)

  spec frame = Frame.draw(order, limit, backdrop)
  claim frame.pixels[line][x] == color_of(order, x, line, backdrop[line][x])
    or any sprite in order {
      frame.lost_lines(sprite).has(line) and sprite.color_at(x, line) is not none
    }

  slots_agree_with_the_list(order, limit, x, line, backdrop[line][x])
}

// The sprite that someone means by pointing at a pixel, whether or not it's drawn. A sprite with a
// color there comes before one that's transparent, and after that `preferred` comes first.
pub fn Frame.sprite_at(self, x: Int, line: Int, preferred: SpriteId?) -> Sprite? {
  under = @order.filter(sprite => sprite.contains(x, line))
  under.min_by(sprite => (sprite.color_at(x, line) is none, sprite.id != preferred))
}

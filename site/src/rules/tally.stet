// Which rows a frame loses, found without searching its lines or drawing it. That's quick enough to
// do for every frame of a long cycle while a sprite is dragged.
import ./console { Limit, max_sprites, screen_height }
import ./frame { total_excess }
import ./scanline { first_eligible }
import ./sprite { Sprite, have_distinct_ids }

// `lost[id][row]` says whether that sprite loses that row, counted from its own top.
pub data Tally { lost: List<List<Bool>>, total: Int }

// Whether one of the sprite's own rows gets no slot.
pub spec fn misses_a_slot(order: [Sprite], limit: Limit, sprite: Sprite, row: Int) -> Bool {
  not first_eligible(order, sprite.y + row, limit).has(sprite)
}

pub fn Tally.new(order: [Sprite], limit: Limit) -> Tally {
  proved require have_distinct_ids(order)
  claim result.total == total_excess(order, limit)
  claim result.lost.size == max_sprites
  claim every sprite in order {
    result.lost[sprite.id].size == sprite.height() and every row in 0..sprite.height() {
      result.lost[sprite.id][row] == misses_a_slot(order, limit, sprite, row)
    }
  }

  var lost = List.filled(max_sprites, List<Bool>()), wanted = List.filled(screen_height, 0)
  for sprite in order {
    lost[sprite.id] = List.filled_by(sprite.height(), row => wanted[sprite.y + row] >= limit)
    for line in sprite.y..sprite.y + sprite.height() { wanted[line] += 1 }
  }

  Tally { lost, total: wanted.sum(count => max(count - limit, 0)) }
}

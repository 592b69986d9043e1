// Which rows a frame loses, found without searching its lines or drawing it. That's quick enough to
// do for every frame of a long cycle while a sprite is dragged.
import ./console { Limit, max_sprites, screen_height }
import ./frame { total_excess }
import ./scanline { fair_verdict, first_eligible, search }
import ./sprite { Sprite, have_distinct_ids }

// `lost[id][row]` says whether that sprite loses that row, counted from its own top.
pub data Tally { lost: List<List<Bool>>, total: Int }

// Whether one of the sprite's own rows gets no slot.
pub spec fn misses_a_slot(order: [Sprite], limit: Limit, sprite: Sprite, row: Int) -> Bool {
  0 <= row < sprite.height() and not first_eligible(order, sprite.y + row, limit).has(sprite)
}

spec fn is_tallied(lost: [Bool], order: [Sprite], limit: Limit, sprite: Sprite) -> Bool {
  lost.size == sprite.height()
    and every row in 0..sprite.height() { lost[row] == misses_a_slot(order, limit, sprite, row) }
}

// A row gets no slot just when there are enough sprites ahead of it on its line to fill them.
pub proof fn counting_is_enough(order: [Sprite], limit: Limit, rank: Size, row: Size) {
  require have_distinct_ids(order), rank < order.size, row < order[rank].height()

  spec line = order[rank].y + row
  claim misses_a_slot(order, limit, order[rank], row)
    == (order[..rank].count(sprite => sprite.is_on(line)) >= limit)

  prove search(order, line, limit).verdicts[rank] == fair_verdict(order, rank, line, limit)
}

pub fn Tally.new(order: [Sprite], limit: Limit) -> Tally {
  proved require have_distinct_ids(order)
  claim result.total == total_excess(order, limit)
  claim result.lost.size == max_sprites
  claim every sprite in order { is_tallied(result.lost[sprite.id], order, limit, sprite) }

  // `wanted` counts the sprites so far on each line.
  var lost = List.filled(max_sprites, List<Bool>()), wanted = List.filled(screen_height, 0)
  for rank, sprite in order {
    invariant lost.size == max_sprites and wanted.size == screen_height
    invariant every line in 0..screen_height {
      wanted[line] == order[..rank].count(ahead => ahead.is_on(line))
    }

    invariant every done in 0..rank { is_tallied(lost[order[done].id], order, limit, order[done]) }

    prove every row in 0..sprite.height() {
      misses_a_slot(order, limit, sprite, row) == (wanted[sprite.y + row] >= limit)
    } by {
      counting_is_enough(order, limit, rank, row)
    }

    lost[sprite.id] = List.filled_by(sprite.height(), row => wanted[sprite.y + row] >= limit)
    add_demand(edit wanted, sprite)
  }

  Tally { lost, total: wanted.sum(count => max(count - limit, 0)) }
}

fn add_demand(edit wanted: List<Int>, sprite: Sprite) {
  proved require wanted.size == screen_height
  claim wanted.size == screen_height
  claim every line in 0..screen_height {
    wanted[line] == old wanted[line] + if sprite.is_on(line) { 1 } else { 0 }
  }

  for line in sprite.y..sprite.y + sprite.height() { wanted[line] += 1 }
}

// The two things that the console does for each line: it searches the sprites to fill its slots,
// and then it chooses a winner for each pixel.
import ./console { Color, Limit, max_slots }
import ./sprite { Sprite, have_distinct_ids }

// What the search decided about one sprite. Slots are numbered from 0.
pub type Verdict = elsewhere | slot(Int) | dropped

// There's a verdict for each sprite that was searched, in the same order.
pub data Search { verdicts: List<Verdict>, slots: List<Sprite> }

pub fn Search.dropped_count(self) -> Int { @verdicts.count(verdict => verdict == :dropped) }

// The sprites that were dropped, given the order that was searched.
pub fn Search.dropped_from(self, order: [Sprite]) -> List<Sprite> {
  require @verdicts.size <= order.size
  claim result == range_list(0, @verdicts.size)
    .filter(rank => @verdicts[rank] == :dropped)
    .map(rank => order[rank])

  var dropped = List<Sprite>()
  for rank, verdict in @verdicts {
    if verdict == :dropped { dropped.push(order[rank]) }
  }

  dropped
}

// The sprites that should have the slots.
pub spec fn first_eligible(order: [Sprite], line: Int, limit: Limit) -> [Sprite] {
  order.filter(sprite => sprite.is_on(line)).first_items(limit)
}

// A sprite's verdict depends only on how many sprites on its line are ahead of it.
pub spec fn fair_verdict(order: [Sprite], rank: Int, line: Int, limit: Limit) -> Verdict {
  require 0 <= rank < order.size

  ahead = order[..rank].count(sprite => sprite.is_on(line))
  if not order[rank].is_on(line) {
    :elsewhere
  } else if ahead < limit {
    :slot(ahead)
  } else {
    :dropped
  }
}

// Whether the sprite has a row on this line, and yet isn't among those that the line is drawn from.
pub spec fn is_left_out(sprite: Sprite, slots: [Sprite], line: Int) -> Bool {
  sprite.is_on(line) and not slots.has(sprite)
}

// How many more sprites are on a line than it has slots for.
pub spec fn excess(sprites: [Sprite], line: Int, limit: Limit) -> Int {
  max(sprites.count(sprite => sprite.is_on(line)) - limit, 0)
}

pub fn search(order: [Sprite], line: Int, limit: Limit) -> Search {
  claim result.slots.size <= limit
  claim result.slots == first_eligible(order, line, limit)
  claim result.verdicts.size == order.size
  claim every rank in 0..order.size {
    result.verdicts[rank] == fair_verdict(order, rank, line, limit)
  }

  // The verdicts never promise a slot that the sprite doesn't hold.
  claim every rank, verdict in result.verdicts {
    if verdict is :slot(slot) { result.slots.get(slot) == order[rank] }
  }

  // Nothing is dropped while a slot stands empty.
  claim if result.verdicts.has(:dropped) { result.slots.size == limit }

  // Only as many are dropped as have to be.
  claim result.dropped_count() == excess(order, line, limit)

  // The sprites that are reported as dropped are just those that are left out.
  claim if have_distinct_ids(order) {
    every rank, sprite in order {
      (result.verdicts[rank] == :dropped) == is_left_out(sprite, result.slots, line)
    }
  }

  var verdicts = List<Verdict>(), slots = List<Sprite>()
  for rank, sprite in order {
    invariant slots == first_eligible(order[..rank], line, limit) and verdicts.size == rank
    invariant every done in 0..rank { verdicts[done] == fair_verdict(order, done, line, limit) }
    invariant verdicts.count(verdict => verdict == :dropped) == excess(order[..rank], line, limit)
    invariant if have_distinct_ids(order) {
      every done in 0..rank {
        (verdicts[done] == :dropped) == is_left_out(order[done], slots, line)
      }
    }

    if not sprite.is_on(line) {
      verdicts.push(:elsewhere)
    } else if slots.size < limit {
      verdicts.push(:slot(slots.size))
      slots.push(sprite)
    } else {
      verdicts.push(:dropped)
    }
  }

  Search { verdicts, slots }
}

// The first slot that has something to show at this pixel, or none if the background shows.
pub fn winner(slots: [Sprite], x: Int, line: Int) -> Int? {
  claim if result is some(slot) {
    0 <= slot < slots.size
      and slots[slot].color_at(x, line) is not none
      and every earlier in slots[..slot] { earlier.color_at(x, line) is none }
  }

  claim (result is none) == every sprite in slots { sprite.color_at(x, line) is none }

  slots.find_where(sprite => sprite.color_at(x, line) is not none)
}

pub fn color_of(slots: [Sprite], x: Int, line: Int, background: Color) -> Color {
  claim if winner(slots, x, line) is some(slot) {
    slots[slot].color_at(x, line) == result
  } else {
    result == background
  }

  slot = winner(slots, x, line) else return background
  slots[slot].color_at(x, line) else never
}

// Wherever a sprite is transparent, the pixel is just what it would be if that slot were empty.
pub proof fn transparency_hides_nothing(
  ahead: [Sprite],
  clear: Sprite,
  behind: [Sprite],
  x: Int,
  line: Int,
  background: Color,
) {
  require ahead.size + behind.size < max_slots
  require clear.color_at(x, line) is none
  claim color_of(ahead + [clear] + behind, x, line, background)
    == color_of(ahead + behind, x, line, background)
}

// If any slot has a color at a pixel, it's the color that the whole list would have given.
pub proof fn slots_agree_with_the_list(
  order: [Sprite],
  limit: Limit,
  x: Int,
  line: Int,
  background: Color,
) {
  spec slots = first_eligible(order, line, limit)
  claim if winner(slots, x, line) is not none {
    color_of(slots, x, line, background) == color_of(order, x, line, background)
  }

  if order.size > 0 {
    slots_agree_with_the_list(order[..order.size - 1], limit, x, line, background)
  }
}

// How a game changes the order of its sprites from one frame to the next.
import json { Json }
import ./console { max_sprites }
import ./sprite { Sprite }

pub table Method | label: Str {
  fixed          | "Fixed"
  rotate         | "Rotate"
  flip           | "Flip"
}

pub Method is Json

pub type Stride = Int where 1 <= it < max_sprites
pub type Pinned = Int where 0 <= it <= max_sprites

// The first `pinned` sprites stay at the front, and the method rearranges the others. Rotating
// starts the search `stride` places further on in each frame.
pub data Priority { method: Method = :fixed, stride: Stride = 1, pinned: Pinned = 0 }

pub Priority is Json

// The order in which the console searches the sprites in a frame. Frames are numbered from 0.
pub fn Priority.order(self, sprites: [Sprite], frame: Size) -> List<Sprite> {
  claim is_permutation(result, sprites)
  claim result.first_items(@pinned) == sprites.first_items(@pinned)
  claim if frame == 0 or @method == :fixed { result == sprites }
  claim every rank in @pinned..sprites.size {
    result[rank] == sprites[@pinned + @place_of(rank - @pinned, sprites.size - @pinned, frame)]
  }

  if @pinned >= sprites.size { return sprites }
  others = sprites[@pinned..]
  sprites[..@pinned] + match @method {
    :fixed => others.list()
    :rotate => rotated(others, frame * @stride)
    :flip => if frame % 2 == 1 { others.reversed() } else { others.list() }
  }
}

// Among the `count` sprites that aren't pinned, the place in the list of the one that has this
// rank.
spec fn Priority.place_of(self, rank: Int, count: Int, frame: Int) -> Int {
  require 0 <= rank < count, frame >= 0

  match @method {
    :fixed => rank
    :rotate => (rank + frame * @stride) % count
    :flip => if frame % 2 == 0 { rank } else { count - 1 - rank }
  }
}

fn rotated(sprites: [Sprite], places: Int) -> List<Sprite> {
  require places >= 0, sprites.size > 0
  claim is_permutation(result, sprites)
  claim every rank in 0..sprites.size { result[rank] == sprites[(rank + places) % sprites.size] }

  start = places % sprites.size
  sprites[start..] + sprites[..start]
}

// How many frames pass before the first frame's order comes round again.
pub fn Priority.cycle(self, sprite_count: Size) -> Int {
  claim 1 <= result <= max(sprite_count, 1)
  claim if @method == :rotate and @stride == 1 { result == max(sprite_count - @pinned, 1) }

  unpinned = sprite_count - @pinned
  if unpinned < 2 { return 1 }
  match @method {
    :fixed => 1
    :flip => 2
    :rotate => unpinned / unpinned.gcd(@stride)
  }
}

// A cycle leaves no order out: however long the game runs, each frame repeats one of the cycle's.
pub proof fn the_cycle_repeats(priority: Priority, sprites: [Sprite], frame: Size) {
  spec cycle = priority.cycle(sprites.size)
  claim priority.order(sprites, frame) == priority.order(sprites, frame % cycle)
}

// Rotating one place at a time starves nobody: each sprite is searched first in one of the cycle's
// frames.
pub proof fn everyone_gets_a_turn(sprites: [Sprite], turn: Size) {
  require turn < sprites.size

  spec priority = Priority { method: :rotate, stride: 1, pinned: 0 }
  claim turn < priority.cycle(sprites.size)
  claim priority.order(sprites, turn)[0] == sprites[turn]
}

// How a game changes the order of its sprites from one frame to the next.
import json { Json }
import ./console { max_sprites }
import ./sprite { Sprite }

pub table Method | label: Str {
  fixed          | "Fixed"
  rotate         | "Rotate"
  flip           | "Flip"
}

pub Method is Json

pub type Stride = Int where 1 <= it < max_sprites
pub type Pinned = Int where 0 <= it <= max_sprites

// The first `pinned` sprites stay at the front, and the method rearranges the others. Rotating
// starts the search `stride` places further on in each frame.
pub data Priority { method: Method = :fixed, stride: Stride = 1, pinned: Pinned = 0 }

pub Priority is Json

// The order in which the console searches the sprites in a frame. Frames are numbered from 0.
pub fn Priority.order(self, sprites: [Sprite], frame: Size) -> List<Sprite> {
  claim is_permutation(result, sprites)
  claim result.first_items(@pinned) == sprites.first_items(@pinned)
  claim if frame == 0 or @method == :fixed { result == sprites }

  if @pinned >= sprites.size { return sprites }
  others = sprites[@pinned..]
  sprites[..@pinned] + match @method {
    :fixed => others.list()
    :rotate => rotated(others, frame * @stride % others.size)
    :flip => if frame % 2 == 1 { others.reversed() } else { others.list() }
  }
}

fn rotated(sprites: [Sprite], start: Int) -> List<Sprite> {
  require 0 <= start < sprites.size
  claim is_permutation(result, sprites)

  sprites[start..] + sprites[..start]
}

// How many frames pass before the first frame's order comes round again.
pub fn Priority.cycle(self, sprite_count: Size) -> Int {
  claim 1 <= result <= max(sprite_count, 1)
  claim if @method == :rotate and @stride == 1 { result == max(sprite_count - @pinned, 1) }

  moving = sprite_count - @pinned
  if moving < 2 { return 1 }
  match @method {
    :fixed => 1
    :flip => 2
    :rotate => moving / moving.gcd(@stride)
  }
}

// Rotating one place at a time starves nobody: each sprite is searched first in one of the cycle's
// frames.
pub proof fn everyone_gets_a_turn(sprites: [Sprite], turn: Size) {
  require turn < sprites.size

  spec priority = Priority { method: :rotate, stride: 1, pinned: 0 }
  claim turn < priority.cycle(sprites.size)
  claim priority.order(sprites, turn)[0] == sprites[turn]
}

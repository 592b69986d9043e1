// What changes from one frame to another.
import ./console { screen_height }
import ./frame { Frame }
import ./sprite { Sprite }

pub data Change { sprite: Sprite, rows: Int }

pub data Comparison { came_back: List<Change>, vanished: List<Change> }

// How many of the sprite's rows one frame draws and the other doesn't.
spec fn rows_only_in(frame: Frame, other: Frame, sprite: Sprite) -> Int {
  range_list(0, screen_height)
    .count(line => frame.draws(sprite, line) and not other.draws(sprite, line))
}

// Whether these are just the sprites that have such rows, in order, each with how many it has.
spec fn lists_rows_only_in(
  changes: [Change],
  frame: Frame,
  other: Frame,
  sprites: [Sprite],
) -> Bool {
  changes.map(change => change.sprite)
      == sprites.filter(sprite => rows_only_in(frame, other, sprite) > 0)
    and every change in changes { change.rows == rows_only_in(frame, other, change.sprite) }
}

pub fn compare(sprites: [Sprite], before: Frame, after: Frame) -> Comparison {
  require every sprite in sprites { before.order.has(sprite) and after.order.has(sprite) }
  claim lists_rows_only_in(result.came_back, after, before, sprites)
  claim lists_rows_only_in(result.vanished, before, after, sprites)

  Comparison {
    came_back: regained(sprites, before, after),
    vanished: regained(sprites, after, before),
  }
}

fn regained(sprites: [Sprite], from: Frame, to: Frame) -> List<Change> {
  proved require every sprite in sprites { from.order.has(sprite) and to.order.has(sprite) }
  claim lists_rows_only_in(result, to, from, sprites)

  changed = sprites.filter(sprite => rows_regained(sprite, from, to) > 0)
  changed.map(sprite => Change { sprite, rows: rows_regained(sprite, from, to) })
}

fn rows_regained(sprite: Sprite, from: Frame, to: Frame) -> Int {
  require from.order.has(sprite), to.order.has(sprite)
  claim result == rows_only_in(to, from, sprite)

  still_lost = to.lost_lines(sprite)
  from.lost_lines(sprite).count(line => not still_lost.has(line))
}

// What changes from one frame to another.
import ./film { Film }
import ./film_spec { loses }
import ./scene { Scene }
import ./sprite { Sprite }

pub data Change { sprite: Sprite, rows: Int }

pub data Comparison { came_back: List<Change>, vanished: List<Change> }

// How many of the sprite's own rows one frame draws and the other doesn't.
spec fn rows_only_in(frame: Size, other: Size, sprite: Sprite, scene: Scene) -> Int {
  range_list(0, sprite.height())
    .count(row => not loses(scene, sprite, row, frame) and loses(scene, sprite, row, other))
}

// Whether these are just the sprites that have such rows, in order, each with how many it has.
spec fn lists_rows_only_in(changes: [Change], frame: Size, other: Size, scene: Scene) -> Bool {
  changes.map(change => change.sprite)
      == scene.sprites.filter(sprite => rows_only_in(frame, other, sprite, scene) > 0)
    and every change in changes {
      change.rows == rows_only_in(frame, other, change.sprite, scene)
    }
}

pub fn compare(film: Film, before: Size, after: Size) -> Comparison {
  require before < film.size(), after < film.size()
  claim lists_rows_only_in(result.came_back, after, before, film.scene)
  claim lists_rows_only_in(result.vanished, before, after, film.scene)

  Comparison { came_back: regained(film, before, after), vanished: regained(film, after, before) }
}

fn regained(film: Film, from: Size, to: Size) -> List<Change> {
  proved require from < film.size(), to < film.size()
  claim lists_rows_only_in(result, to, from, film.scene)

  changed = film.scene.sprites.filter(sprite => rows_regained(film, sprite, from, to) > 0)
  changed.map(sprite => Change { sprite, rows: rows_regained(film, sprite, from, to) })
}

fn rows_regained(film: Film, sprite: Sprite, from: Size, to: Size) -> Int {
  require film.scene.sprites.has(sprite), from < film.size(), to < film.size()
  claim result == rows_only_in(to, from, sprite, film.scene)

  still_lost = film.lost_in(sprite, to)
  var rows = 0
  for row, was_lost in film.lost_in(sprite, from) {
    invariant rows == range_list(0, row)
      .count(own => not loses(film.scene, sprite, own, to) and loses(film.scene, sprite, own, from))

    if was_lost and not still_lost[row] { rows += 1 }
  }

  rows
}

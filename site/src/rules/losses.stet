// One sprite's row of the chart.
import fields
import ./cast { Kind }
import ./film { Film }
import ./film_spec { loses_a_row_for, never_draws, rows_missing, starves }
import ./sprite { Sprite }

// `frames` counts the frames in which it loses anything, and `rows` adds up all that it loses.
// `gap` is the whole cycle if a row is never drawn, so that it sorts as the longest.
pub data Losses {
  name: Text,
  kind: Kind,
  height: Int,
  by_frame: List<Int>,
  frames: Int,
  rows: Int,
  gap: Int,
  never_drawn: Int,
}

pub Losses is fields.Fields

// There's a row for each sprite, in the list's order.
pub fn chart(film: Film) -> List<Losses> {
  claim result.size == film.scene.sprites.size
  claim every at, sprite in film.scene.sprites { is_row_of(result[at], sprite, film) }

  film.scene.sprites.map(sprite => losses_of(sprite, film))
}

spec fn is_row_of(row: Losses, sprite: Sprite, film: Film) -> Bool {
  row.name == sprite.name()
    and row.kind == sprite.kind
    and row.height == sprite.kind.art().rows.size
    and row.by_frame.size == film.size()
    and (every number, rows in row.by_frame { rows == rows_missing(film.scene, sprite, number) })
    and row.frames == row.by_frame.count(rows => rows > 0)
    and row.rows == row.by_frame.sum()
    and loses_a_row_for(film.scene, sprite, row.gap)
    and (row.gap == film.size() or not loses_a_row_for(film.scene, sprite, row.gap + 1))
    and (row.gap == film.size()) == starves(film.scene, sprite)
    and row.never_drawn
      == range_list(0, sprite.height()).count(own => never_draws(film.scene, sprite, own))
}

fn losses_of(sprite: Sprite, film: Film) -> Losses {
  proved require film.scene.sprites.has(sprite)
  claim is_row_of(result, sprite, film)

  by_frame = film.rows_lost_by(sprite)
  Losses {
    name: sprite.name(),
    kind: sprite.kind,
    height: sprite.height(),
    frames: by_frame.count(rows => rows > 0),
    rows: by_frame.sum(),
    gap: film.longest_gap_of(sprite),
    never_drawn: film.rows_never_drawn(sprite),
    by_frame,
  }
}

// One sprite's row of the chart.
import fields
import ./cast { Kind }
import ./console { screen_height }
import ./film { Film }
import ./frame { Frame }
import ./sprite { Sprite }

// `frames` counts the frames in which it loses anything, and `rows` adds up all that it loses.
pub data Losses {
  name: Text,
  kind: Kind,
  height: Int,
  by_frame: List<Int>,
  frames: Int,
  rows: Int,
  never_drawn: Int,
}

pub Losses is fields.Fields

spec fn rows_missing(sprite: Sprite, frame: Frame) -> Int {
  range_list(0, screen_height).count(line => sprite.is_on(line) and not frame.draws(sprite, line))
}

// There's a row for each sprite, in the list's order.
pub fn chart(film: Film) -> List<Losses> {
  claim result.size == film.sprites().size
  claim every at, sprite in film.sprites() { is_row_of(result[at], sprite, film) }

  film.frames[0].order.map(sprite => losses_of(sprite, film))
}

spec fn is_row_of(row: Losses, sprite: Sprite, film: Film) -> Bool {
  row.name == sprite.name()
    and row.kind == sprite.kind
    and row.height == sprite.kind.art().rows.size
    and row.by_frame == film.frames.map(frame => rows_missing(sprite, frame))
    and row.frames == film.frames.count(frame => rows_missing(sprite, frame) > 0)
    and row.rows == film.frames.sum(frame => rows_missing(sprite, frame))
    and row.never_drawn
      == range_list(0, screen_height).count(line => film.never_draws(sprite, line))
}

fn losses_of(sprite: Sprite, film: Film) -> Losses {
  proved require film.sprites().has(sprite)
  claim is_row_of(result, sprite, film)

  by_frame = film.rows_lost_by(sprite)
  Losses {
    name: sprite.name(),
    kind: sprite.kind,
    height: sprite.height(),
    frames: by_frame.count(rows => rows > 0),
    rows: by_frame.sum(),
    never_drawn: film.rows_never_drawn(sprite),
    by_frame,
  }
}

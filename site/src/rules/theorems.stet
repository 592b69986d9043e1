// What holds of a whole scene, and a map of the other proofs.
//
// The brief's three rules:
// - The limit, and who gets the slots: `search` in scanline.stet, and `Frame` in frame.stet.
// - Transparent pixels: `color_of` and `transparency_hides_nothing` in scanline.stet.
// - The count of lost rows: `Frame.lost_rows` and `only_lost_rows_are_missing` in frame.stet.
//
// Lost rows are found in two ways, and `the_figures_match_the_picture` says that they agree:
// - By the screen's lines, as frame.stet draws one frame. The picture, its count and its outlines
//   come from that.
// - By a sprite's own rows, which tally.stet counts without drawing, so that it's quick enough for
//   every frame of a cycle. The figures in film.stet, losses.stet and comparison.stet come from
//   that, and film_spec.stet says what they mean.
//
// Every other claim is on the function that it's about, or in a `proof fn` beside it.
import ./film { Film }
import ./film_spec { ever_loses, loses, never_draws }
import ./priority { Priority, everyone_gets_a_turn }
import ./scene { Scene }
import ./sprite { Sprite }
import ./tally { counting_is_enough }

// The rows that the figures count as lost are just those that the picture leaves out.
pub proof fn the_figures_match_the_picture(film: Film, sprite: Sprite, row: Size, number: Size) {
  require film.scene.sprites.has(sprite), row < sprite.height()

  spec placed = sprite.in_frame(number)
  claim loses(film.scene, sprite, row, number) != film.frame(number).draws(placed, placed.y + row)
}

// Rotating by one place with nothing pinned draws every row in some frame, even with a single slot.
pub proof fn rotating_starves_nobody(scene: Scene, turn: Size, row: Size) {
  require scene.priority == Priority { method: :rotate, stride: 1, pinned: 0 }
  require turn < scene.sprites.size, row < scene.sprites[turn].height()
  claim not never_draws(scene, scene.sprites[turn], row)

  // The sprite is searched first in the frame that's its turn, wherever it is by then.
  everyone_gets_a_turn(scene.sprites_in(turn), turn)
  prove scene.order(turn)[0] == scene.sprites[turn].in_frame(turn)

  counting_is_enough(scene.order(turn), scene.limit, 0, row)
}

// A pinned sprite is whole in every frame, unless it's further down the list than there are slots.
pub proof fn pinning_keeps_a_sprite_whole(scene: Scene, at: Size, row: Size) {
  require at < scene.priority.pinned, at < scene.limit, at < scene.sprites.size
  require row < scene.sprites[at].height()
  claim not ever_loses(scene, scene.sprites[at], row)

  prove every number in 0..scene.cycle() { not loses(scene, scene.sprites[at], row, number) } by {
    prove scene.order(number)[at] == scene.sprites[at].in_frame(number)
    counting_is_enough(scene.order(number), scene.limit, at, row)
  }
}

// Moving costs a row nothing. Wherever it has got to, it's drawn if that line has a slot for each
// of its sprites.
pub proof fn only_a_crowd_loses_rows(scene: Scene, at: Size, row: Size, number: Size) {
  require at < scene.sprites.size, row < scene.sprites[at].height()

  spec line = scene.sprites[at].in_frame(number).y + row
  claim if scene.sprites_in(number).count(sprite => sprite.is_on(line)) <= scene.limit {
    not loses(scene, scene.sprites[at], row, number)
  }

  prove scene.order(number).has(scene.sprites[at].in_frame(number))
}

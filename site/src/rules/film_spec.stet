// What the figures mean. These definitions never run, and the claims of film.stet, losses.stet and
// comparison.stet are stated in them. They all go by a sprite's own rows, counted from its top.
import ./gap { has_gap }
import ./scene { Scene }
import ./sprite { Sprite }
import ./tally { misses_a_slot }

// Whether a frame leaves out one of the sprite's own rows, whichever line that's on by then.
pub spec fn loses(scene: Scene, sprite: Sprite, row: Int, number: Size) -> Bool {
  misses_a_slot(scene.order(number), scene.limit, sprite.in_frame(number), row)
}

// Whether some frame leaves out this row of the sprite.
pub spec fn ever_loses(scene: Scene, sprite: Sprite, row: Int) -> Bool {
  any number in 0..scene.cycle() { loses(scene, sprite, row, number) }
}

// Whether no frame draws this row of the sprite.
pub spec fn never_draws(scene: Scene, sprite: Sprite, row: Int) -> Bool {
  every number in 0..scene.cycle() { loses(scene, sprite, row, number) }
}

pub spec fn starves(scene: Scene, sprite: Sprite) -> Bool {
  any row in 0..sprite.height() { never_draws(scene, sprite, row) }
}

pub proof fn starves_if_a_row_is_never_drawn(scene: Scene, sprite: Sprite) {
  claim starves(scene, sprite)
    == (range_list(0, sprite.height()).count(row => never_draws(scene, sprite, row)) > 0)
}

pub spec fn flickers(scene: Scene, sprite: Sprite) -> Bool {
  not starves(scene, sprite) and any row in 0..sprite.height() { ever_loses(scene, sprite, row) }
}

// How many rows the sprite loses in a frame.
pub spec fn rows_missing(scene: Scene, sprite: Sprite, number: Size) -> Int {
  range_list(0, sprite.height()).count(row => loses(scene, sprite, row, number))
}

// Whether each frame of the cycle loses this row of the sprite.
pub spec fn history(scene: Scene, sprite: Sprite, row: Int) -> [Bool] {
  range_list(0, scene.cycle()).map(number => loses(scene, sprite, row, number))
}

// Whether one of the sprite's rows is lost in this many frames running, round the cycle.
pub spec fn loses_a_row_for(scene: Scene, sprite: Sprite, length: Int) -> Bool {
  any row in 0..sprite.height() { has_gap(history(scene, sprite, row), length) }
}

// All the frames that a scene goes through before it repeats, and what they add up to.
import ./console { Line, screen_height }
import ./frame { Frame, order_never_changes_the_total, the_front_is_whole, total_excess }
import ./priority { Priority, everyone_gets_a_turn }
import ./scanline { is_left_out }
import ./scene { Scene }
import ./sprite { Sprite }

pub type Film { pub readonly frames: List<Frame> }
  claim @frames.size >= 1
  claim every frame in @frames { is_permutation(frame.order, @frames[0].order) }

pub spec fn Film.sprites(self) -> [Sprite] { @frames[0].order }

// Whether the sprite has a row on this line that some frame leaves out.
pub spec fn Film.ever_loses(self, sprite: Sprite, line: Int) -> Bool {
  sprite.is_on(line) and any frame in @frames { not frame.draws(sprite, line) }
}

// Whether the sprite has a row on this line that no frame draws.
pub spec fn Film.never_draws(self, sprite: Sprite, line: Int) -> Bool {
  sprite.is_on(line) and every frame in @frames { not frame.draws(sprite, line) }
}

pub spec fn Film.starves(self, sprite: Sprite) -> Bool {
  any line in 0..screen_height { @never_draws(sprite, line) }
}

pub spec fn Film.flickers(self, sprite: Sprite) -> Bool {
  not @starves(sprite) and any line in 0..screen_height { @ever_loses(sprite, line) }
}

pub fn Film.new(scene: Scene) -> Film {
  claim never panics
  claim result.sprites() == scene.sprites
  claim result.frames.size == scene.priority.cycle(scene.sprites.size)
  claim every number, frame in result.frames {
    frame.order == scene.priority.order(scene.sprites, number) and frame.limit == scene.limit
  }

  claim every frame in result.frames {
    frame.picture == Frame.draw(frame.order, frame.limit, scene.setting.backdrop()).picture
  }

  // How many rows a frame loses depends on where the sprites are, and not on the priority.
  claim every frame in result.frames {
    frame.lost_rows() == total_excess(scene.sprites, scene.limit)
  }

  frames = List.filled_by(scene.priority.cycle(scene.sprites.size), number => {
    Frame.draw(scene.priority.order(scene.sprites, number), scene.limit, scene.setting.backdrop())
  })

  prove every frame in frames {
    frame.lost_rows() == total_excess(scene.sprites, scene.limit)
  } by {
    order_never_changes_the_total(frame, scene.sprites)
  }

  Film { frames }
}

// How many rows the sprite loses in each frame.
pub fn Film.rows_lost_by(self, sprite: Sprite) -> List<Int> {
  require @frames[0].order.has(sprite)
  claim result.size == @frames.size
  claim every number, frame in @frames {
    result[number] == range_list(0, screen_height)
      .count(line => is_left_out(sprite, frame.searches[line].slots, line))
  }

  @frames.map(frame => frame.lost_lines(sprite).size)
}

// How many of the sprite's rows are lost in every frame. Those don't flicker: they're just gone.
pub fn Film.rows_never_drawn(self, sprite: Sprite) -> Int {
  require @frames[0].order.has(sprite)
  claim result == range_list(0, screen_height).count(line => @never_draws(sprite, line))

  prove every frame in @frames { frame.order.has(sprite) }

  lost = @frames.map(frame => frame.lost_lines(sprite))
  prove every line in 0..screen_height {
    lost.all(lines => lines.has(line)) == @never_draws(sprite, line)
  }

  lost[0].count(line => lost.all(lines => lines.has(line)))
}

// `flickering` sprites lose rows, but each row is drawn in some frame. `starved` ones have a row
// that's never drawn.
pub data Summary { flickering: Int, starved: Int }

pub fn Film.summary(self) -> Summary {
  claim result.starved == @sprites().count(sprite => @starves(sprite))
  claim result.flickering == @sprites().count(sprite => @flickers(sprite))

  // The page never says that all is well while a row is missing from some frame.
  claim (result.starved == 0 and result.flickering == 0) == every sprite in @sprites() {
    every line in 0..screen_height { not @ever_loses(sprite, line) }
  }

  prove every sprite in @sprites() { (@rows_never_drawn(sprite) > 0) == @starves(sprite) } by {
    starves_if_a_row_is_never_drawn(self, sprite)
  }

  prove every sprite in @sprites() {
    @takes_rows_from(sprite) == (@starves(sprite) or @flickers(sprite))
  }

  losers = @frames[0].order.filter(sprite => @takes_rows_from(sprite))
  starved = losers.count(sprite => @rows_never_drawn(sprite) > 0)
  Summary { flickering: losers.size - starved, starved }
}

proof fn starves_if_a_row_is_never_drawn(film: Film, sprite: Sprite) {
  claim film.starves(sprite)
    == (range_list(0, screen_height).count(line => film.never_draws(sprite, line)) > 0)
}

fn Film.takes_rows_from(self, sprite: Sprite) -> Bool {
  require @frames[0].order.has(sprite)
  claim result == any line in 0..screen_height { @ever_loses(sprite, line) }

  prove every frame in @frames { frame.order.has(sprite) }

  @frames.any(frame => not frame.lost_lines(sprite).is_empty())
}

// Rotating by one place with nothing pinned draws every row in some frame, even with a single slot.
pub proof fn rotating_starves_nobody(scene: Scene, turn: Size, line: Line) {
  require scene.priority == Priority { method: :rotate, stride: 1, pinned: 0 }
  require turn < scene.sprites.size
  claim not Film(scene).never_draws(scene.sprites[turn], line)

  everyone_gets_a_turn(scene.sprites, turn)
  spec frame = Film(scene).frames[turn]
  if frame.order[0].is_on(line) { the_front_is_whole(frame, 0, line) }
}

// A pinned sprite is whole in every frame, unless it's further down the list than there are slots.
pub proof fn pinning_keeps_a_sprite_whole(scene: Scene, at: Size, line: Line) {
  require at < scene.priority.pinned, at < scene.limit, at < scene.sprites.size
  claim not Film(scene).ever_loses(scene.sprites[at], line)

  spec sprite = scene.sprites[at]
  prove every frame in Film(scene).frames {
    not sprite.is_on(line) or frame.draws(sprite, line)
  } by {
    prove frame.order[at] == sprite
    if sprite.is_on(line) { the_front_is_whole(frame, at, line) }
  }
}

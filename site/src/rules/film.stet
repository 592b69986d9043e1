// All the frames that a scene goes through before it repeats, and what they add up to.
import ./console { screen_height }
import ./frame { Frame, order_never_changes_the_total, total_excess }
import ./scanline { is_left_out }
import ./scene { Scene }
import ./sprite { Sprite }

pub type Film { pub readonly frames: List<Frame> }
  claim @frames.size >= 1

pub fn Film.new(scene: Scene) -> Film {
  claim result.frames.size == scene.priority.cycle(scene.sprites.size)
  claim every number, frame in result.frames {
    frame.order == scene.priority.order(scene.sprites, number) and frame.limit == scene.limit
  }

  claim every frame in result.frames {
    frame.picture == Frame.draw(frame.order, frame.limit, scene.setting.backdrop()).picture
  }

  // How many rows a frame loses depends on where the sprites are, and not on the priority.
  claim every frame in result.frames {
    frame.lost_rows() == total_excess(scene.sprites, scene.limit)
  }

  frames = List.filled_by(scene.priority.cycle(scene.sprites.size), number => {
    Frame.draw(scene.priority.order(scene.sprites, number), scene.limit, scene.setting.backdrop())
  })

  prove every frame in frames {
    frame.lost_rows() == total_excess(scene.sprites, scene.limit)
  } by {
    order_never_changes_the_total(frame, scene.sprites)
  }

  Film { frames }
}

// How many rows the sprite loses in each frame.
pub fn Film.rows_lost_by(self, sprite: Sprite) -> List<Int> {
  claim result.size == @frames.size
  claim every number, frame in @frames {
    if frame.order.has(sprite) {
      result[number] == range_list(0, screen_height)
        .count(line => is_left_out(sprite, frame.searches[line].slots, line))
    }
  }

  @frames.map(frame => frame.lost_lines(sprite).size)
}

// How many of the sprite's rows are lost in every frame. Those don't flicker: they're just gone.
pub fn Film.rows_never_drawn(self, sprite: Sprite) -> Int {
  lost = @frames.map(frame => frame.lost_lines(sprite))
  lost[0].count(line => lost.all(lines => lines.has(line)))
}

// `flickering` sprites lose rows, but each row is drawn in some frame. `starved` ones have a row
// that's never drawn.
pub data Summary { flickering: Int, starved: Int }

pub fn Film.summary(self) -> Summary {
  losers = @frames[0].order.filter(sprite => @rows_lost_by(sprite).any(rows => rows > 0))
  starved = losers.count(sprite => @rows_never_drawn(sprite) > 0)
  Summary { flickering: losers.size - starved, starved }
}

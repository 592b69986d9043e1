// All the frames that a scene goes through before it repeats, and the figures that they add up to.
// film_spec.stet says what each figure means.
import ./console { max_sprites }
import ./film_spec {
  ever_loses, flickers, history, loses, loses_a_row_for, never_draws, rows_missing, starves,
  starves_if_a_row_is_never_drawn,
}
import ./frame { Frame, same_excess, total_excess }
import ./gap { has_gap, longest_gap }
import ./scene { Scene }
import ./sprite { Sprite }
import ./tally { Tally }

spec fn is_tally_of(tally: Tally, scene: Scene, number: Size) -> Bool {
  tally.total == total_excess(scene.sprites_in(number), scene.limit)
    and tally.lost.size == max_sprites
    and every sprite in scene.sprites {
      tally.lost[sprite.id].size == sprite.height() and every row in 0..sprite.height() {
        tally.lost[sprite.id][row] == loses(scene, sprite, row, number)
      }
    }
}

// There's a tally for each frame. A frame is only drawn when it's asked for.
pub type Film { pub readonly scene: Scene, tallies: List<Tally> }
  claim @tallies.size == @scene.cycle()
  claim every number, tally in @tallies { is_tally_of(tally, @scene, number) }

pub fn Film.new(scene: Scene) -> Film {
  claim never panics
  claim result.scene == scene

  Film { scene, tallies: List.filled_by(scene.cycle(), number => tally_of(scene, number)) }
}

fn tally_of(scene: Scene, number: Size) -> Tally {
  claim is_tally_of(result, scene, number)

  Tally(scene.order(number), scene.limit)
}

// How many frames there are.
pub fn Film.size(self) -> Int {
  claim result == @scene.cycle()

  @tallies.size
}

pub fn Film.frame(self, number: Size) -> Frame {
  claim never panics
  claim result.order == @scene.priority.order(@scene.sprites_in(number), number)
  claim result.limit == @scene.limit
  claim result.pixels == Frame.draw(result.order, result.limit, @scene.backdrop()).pixels

  // How many rows a frame loses depends on where the sprites are, and not on the priority.
  claim result.lost_rows() == total_excess(@scene.sprites_in(number), @scene.limit)

  proof same_excess(@scene.order(number), @scene.sprites_in(number), @scene.limit)
  Frame.draw(@scene.order(number), @scene.limit, @scene.backdrop())
}

// For each of the sprite's rows, from its top, whether this frame loses it.
pub fn Film.lost_in(self, sprite: Sprite, number: Size) -> [Bool] {
  proved require @scene.sprites.has(sprite), number < @size()
  claim result.size == sprite.height()
  claim every row, is_lost in result { is_lost == loses(@scene, sprite, row, number) }

  @tallies[number].lost[sprite.id]
}

// How many rows the sprite loses in each frame.
pub fn Film.rows_lost_by(self, sprite: Sprite) -> List<Int> {
  require @scene.sprites.has(sprite)
  claim result.size == @size()
  claim every number, rows in result { rows == rows_missing(@scene, sprite, number) }

  List.filled_by(@size(), number => @lost_in(sprite, number).count(is_lost => is_lost))
}

// How many of the sprite's rows are lost in every frame. Those don't flicker: they're just gone.
pub fn Film.rows_never_drawn(self, sprite: Sprite) -> Int {
  require @scene.sprites.has(sprite)
  claim result == range_list(0, sprite.height()).count(row => never_draws(@scene, sprite, row))

  var count = 0
  for row in 0..sprite.height() {
    invariant count == range_list(0, row).count(above => never_draws(@scene, sprite, above))

    if @tallies.all(tally => tally.lost[sprite.id][row]) { count += 1 }
  }

  count
}

// The most frames running in which one of the sprite's rows is lost, up to a whole cycle.
pub fn Film.longest_gap_of(self, sprite: Sprite) -> Int {
  require @scene.sprites.has(sprite)
  claim 0 <= result <= @size() and loses_a_row_for(@scene, sprite, result)
  claim result == @size() or not loses_a_row_for(@scene, sprite, result + 1)
  claim (result == @size()) == starves(@scene, sprite)

  gaps = List.filled_by(sprite.height(), row => @longest_gap_in(sprite, row))
  gaps.max() else never
}

fn Film.longest_gap_in(self, sprite: Sprite, row: Int) -> Int {
  proved require @scene.sprites.has(sprite), 0 <= row < sprite.height()
  claim 0 <= result <= @size()
  claim every length in 0..=@size() {
    has_gap(history(@scene, sprite, row), length) == (length <= result)
  }

  claim (result == @size()) == never_draws(@scene, sprite, row)

  lost = @tallies.map(tally => tally.lost[sprite.id][row])
  prove lost == history(@scene, sprite, row)

  longest_gap(lost)
}

pub data Worst { frame: Size, rows: Int }

// The earliest of the frames that lose the most rows. It's none if nothing is lost.
pub fn Film.worst(self) -> Worst? {
  claim (result is none) == every number in 0..@size() { @frame(number).lost_rows() == 0 }
  claim if result is some(worst) {
    worst.frame < @size()
      and @frame(worst.frame).lost_rows() == worst.rows
      and (every number in 0..@size() { @frame(number).lost_rows() <= worst.rows })
      and every earlier in 0..worst.frame { @frame(earlier).lost_rows() < worst.rows }
  }

  totals = @tallies.map(tally => tally.total)
  rows = totals.max() else never
  if rows == 0 { return none }
  Worst { frame: totals.find(rows) else never, rows }
}

// `flickering` sprites lose rows, but each row is drawn in some frame. `starved` ones have a row
// that's never drawn.
pub data Summary { flickering: Int, starved: Int }

pub fn Film.summary(self) -> Summary {
  claim result.starved == @scene.sprites.count(sprite => starves(@scene, sprite))
  claim result.flickering == @scene.sprites.count(sprite => flickers(@scene, sprite))

  // The page never says that all is well while a row is missing from some frame.
  claim (result.starved == 0 and result.flickering == 0) == every sprite in @scene.sprites {
    every row in 0..sprite.height() { not ever_loses(@scene, sprite, row) }
  }

  prove every sprite in @scene.sprites {
    (@rows_never_drawn(sprite) > 0) == starves(@scene, sprite)
  } by {
    starves_if_a_row_is_never_drawn(@scene, sprite)
  }

  prove every sprite in @scene.sprites {
    @takes_rows_from(sprite) == (starves(@scene, sprite) or flickers(@scene, sprite))
  }

  losers = @scene.sprites.filter(sprite => @takes_rows_from(sprite))
  starved = losers.count(sprite => @rows_never_drawn(sprite) > 0)
  Summary { flickering: losers.size - starved, starved }
}

fn Film.takes_rows_from(self, sprite: Sprite) -> Bool {
  require @scene.sprites.has(sprite)
  claim result == any row in 0..sprite.height() { ever_loses(@scene, sprite, row) }

  @tallies.any(tally => tally.lost[sprite.id].has(true))
}

// A moment in the drawing of a film. Nothing else records how far the drawing has got, so rewinding
// is just moving this back.
import ./console { Column, Line, max_sprites, screen_height, screen_width }

// A line begins with no sprites checked. Each step checks a sprite, and after that draws a pixel.
// `drawing(x)` has drawn pixel x.
pub type Stage = searching(checked: Size) | drawing(x: Column)

pub data Beam { frame: Size, line: Line, stage: Stage }

// How far a beam can go in a scene.
pub data Extent { sprites: Size, frames: Size } where sprites <= max_sprites and frames >= 1

pub const line_start = Stage.searching(0)
pub const line_end = Stage.drawing(screen_width - 1)

pub fn Extent.steps_in_line(self) -> Int { @sprites + screen_width }

pub fn Extent.has(self, beam: Beam) -> Bool {
  beam.frame < @frames and match beam.stage {
    :searching(checked) => checked <= @sprites
    :drawing(_) => true
  }
}

// A change to the scene can shorten the list or the cycle, and leave the beam beyond its end.
pub fn Beam.within(self, extent: Extent) -> Beam {
  claim extent.has(result)
  claim if extent.has(self) { result == self }

  stage: Stage = match @stage {
    :searching(checked) => :searching(min(checked, extent.sprites))
    :drawing(x) => :drawing(x)
  }

  Beam { frame: @frame % extent.frames, line: @line, stage }
}

// How many steps of its line the beam has taken.
pub fn Beam.step(self, extent: Extent) -> Int {
  match @stage {
    :searching(checked) => checked
    :drawing(x) => extent.sprites + 1 + x
  }
}

pub fn Beam.at_step(self, step: Int, extent: Extent) -> Beam {
  require 0 <= step <= extent.steps_in_line()
  claim result.step(extent) == step

  stage: Stage = if step <= extent.sprites {
    :searching(step)
  } else {
    :drawing(step - extent.sprites - 1)
  }

  Beam { ..self, stage }
}

pub fn Beam.next_step(self, extent: Extent) -> Beam {
  if @stage == line_end { return Beam { ..@next_line(extent), stage: line_start } }
  @at_step(@step(extent) + 1, extent)
}

pub fn Beam.previous_step(self, extent: Extent) -> Beam {
  if @stage == line_start { return Beam { ..@previous_line(extent), stage: line_end } }
  @at_step(@step(extent) - 1, extent)
}

pub fn Beam.next_line(self, extent: Extent) -> Beam {
  if @line == screen_height - 1 { return @next_frame(extent).on_line(0) }
  @on_line(@line + 1)
}

pub fn Beam.previous_line(self, extent: Extent) -> Beam {
  if @line == 0 { return @previous_frame(extent).on_line(screen_height - 1) }
  @on_line(@line - 1)
}

// The beam keeps its column, so that lines can be compared. If it was still searching, it shows the
// new line finished, since half a search would say little about it.
pub fn Beam.on_line(self, line: Line) -> Beam {
  Beam { ..self, line, stage: if @stage is :drawing(_) { @stage } else { line_end } }
}

pub fn Beam.next_frame(self, extent: Extent) -> Beam {
  Beam { ..self, frame: if @frame + 1 < extent.frames { @frame + 1 } else { 0 } }
}

pub fn Beam.previous_frame(self, extent: Extent) -> Beam {
  Beam { ..self, frame: if @frame > 0 { @frame - 1 } else { extent.frames - 1 } }
}

// How many sprites of this line's search have been checked.
pub fn Beam.checked(self, extent: Extent) -> Int { min(@step(extent), extent.sprites) }

// How many of this line's pixels have been drawn.
pub fn Beam.drawn(self) -> Int {
  if @stage is :drawing(x) { x + 1 } else { 0 }
}

// How many steps there are from the start of the first frame to the beam.
spec fn Beam.steps_from_start(self, extent: Extent) -> Int {
  (@frame * screen_height + @line) * (extent.steps_in_line() + 1) + @step(extent)
}

// Stepping leaves out no sprite, pixel, line or frame, and starts again only after the last of
// them.
pub proof fn steps_skip_nothing(beam: Beam, extent: Extent) {
  require extent.has(beam)

  spec is_last = beam == Beam { frame: extent.frames - 1, line: screen_height - 1, stage: line_end }
  claim beam.next_step(extent).steps_from_start(extent)
    == if is_last { 0 } else { beam.steps_from_start(extent) + 1 }
}

// A step back undoes a step forward, and the other way round, even between lines and frames.
pub proof fn steps_can_be_undone(beam: Beam, extent: Extent) {
  require extent.has(beam)
  claim extent.has(beam.next_step(extent)) and extent.has(beam.previous_step(extent))
  claim beam.next_step(extent).previous_step(extent) == beam
  claim beam.previous_step(extent).next_step(extent) == beam
}

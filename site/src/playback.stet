// Where the beam is, and how it's moved by hand or by the clock.
//
// A panel reads `beam`, `frame_number` and `frame`. The picture, and whatever has to keep up with
// it, reads `shown_frame_number` and `shown_frame`. The two only differ while frames are racing.
import ./rules/beam { Beam, Extent, Stage, line_end, line_start }
import ./rules/console { screen_height, screen_width }
import ./rules/examples { example }
import ./rules/scanline { search }
import ./rules/scene { SceneId }
import ./rules/sprite { SpriteId }
import ./rules/stretches { page_of }
import ./workbench

// The three sizes of move that the beam can make.
pub type Unit = step | line | frame

pub table Speed | label: Str    | frames_a_second: Int {
  slow          | "2 a second"  | 2
  medium        | "10 a second" | 10
  full          | "60 a second" | 60
}

// What the screen shows.
pub table Look | label: Str {
  whole        | "Whole frame"
  beam         | "Drawn so far"
  eye          | "What the eye sees"
}

// A change to the scene can leave this beyond the end of the list or the cycle, so only
// `true_beam` reads it.
var last_placed = opening(workbench.scene.id)
var held_frame: Size = 0
pub var playing: Unit? = none
pub var speed = Speed.slow
pub var look = Look.whole

pub live extent = Extent { sprites: workbench.scene.sprites.size, frames: workbench.film.size() }

// Where the beam really is, in the scene as it is now. Every move starts from here.
live true_beam = @last_placed.within(@extent)

// While frames are racing, only the picture follows them. Everything else stays at the frame where
// the race began, since nobody could read it, and the whole page would strobe.
pub live is_racing = @playing == :frame and @speed != :slow

pub live beam = if @is_racing {
  Beam { ..@true_beam, frame: @held_frame }.within(@extent)
} else {
  @true_beam
}

pub live frame_number = @beam.frame
pub live frame = workbench.film.frame(@frame_number)

// The frames that the thumbnails and the chart's bars show.
pub live page = page_of(@frame_number, @extent.frames)

// The frame that the picture shows, which is another only during a race.
pub live shown_frame_number = @true_beam.frame
pub live shown_frame = if @is_racing { workbench.film.frame(@shown_frame_number) } else { @frame }

// The console's own search, run on just the sprites that the beam has got to.
pub live search_so_far = search(@frame.order[..@beam.checked(@extent)], @beam.line, @frame.limit)

pub live being_checked: SpriteId? = match @beam.stage {
  :searching(checked) if checked > 0 => @frame.order[checked - 1].id
  else => none
}

fn opening(scene_id: SceneId) -> Beam {
  start = example(scene_id)
  Beam { frame: 0, line: start.line, stage: :drawing(start.x) }
}

pub fn open(scene_id: SceneId) {
  workbench.open(scene_id)
  go_to_opening()
}

pub fn start_over() {
  workbench.start_over()
  go_to_opening()
}

fn go_to_opening() {
  stop_at(opening(workbench.scene.id))
  @look = :whole
}

pub fn set_speed(chosen: Speed) {
  @held_frame = @true_beam.frame
  @speed = chosen
}

pub fn set_look(chosen: Look) { @look = chosen }

pub fn forward(unit: Unit) {
  stop_at(after(unit))
  show(unit)
}

pub fn back(unit: Unit) {
  stop_at(match unit {
    :step => @true_beam.previous_step(@extent)
    :line => @true_beam.previous_line(@extent)
    :frame => @true_beam.previous_frame(@extent)
  })

  show(unit)
}

pub fn rewind() {
  stop_at(Beam { ..@true_beam, line: 0, stage: line_start })
  show(:line)
}

pub fn go_to_frame(frame: Size) {
  stop_at(Beam { ..@true_beam, frame })
  show(:frame)
}

pub fn scrub(step: Int) {
  stop_at(@true_beam.at_step(step.clamp(0, @extent.steps_in_line()), @extent))
  show(:step)
}

// Points the beam at the nearest pixel. Frames go on playing, so that a sprite can be moved while
// it flickers.
pub fn aim(x: Int, line: Int) {
  stage = Stage.drawing(x.clamp(0, screen_width - 1))
  @last_placed = Beam { ..@true_beam, line: line.clamp(0, screen_height - 1), stage }
  if @playing != :frame { @playing = none }
}

pub fn play_or_pause(unit: Unit) {
  if @playing == unit {
    @playing = none
    return
  }

  if unit == :step and @true_beam.stage == line_end {
    @last_placed = Beam { ..@true_beam, stage: line_start }
  }

  @held_frame = @true_beam.frame
  @playing = unit
  show(unit)
}

pub fn watch_line() {
  stop_at(Beam { ..@true_beam, stage: line_start })
  play_or_pause(:step)
}

fn stop_at(place: Beam) {
  @last_placed = place
  @playing = none
}

// Changes to the look in which a move of this size can be seen.
fn show(unit: Unit) {
  @look = if unit == :frame { :whole } else { :beam }
}

fn after(unit: Unit) -> Beam {
  match unit {
    :step => @true_beam.next_step(@extent)
    :line => @true_beam.next_line(@extent)
    :frame => @true_beam.next_frame(@extent)
  }
}

// Steps stop at the end of their line, so that its result can be read.
task play_steps {
  run while @playing == :step

  while @true_beam.stage != line_end {
    await sleep(pause_after_step())
    @last_placed = after(:step)
  }

  @playing = none
}

// The beam hurries over the pixels where there's only the background to choose.
fn pause_after_step() -> Duration {
  :drawing(x) = @true_beam.stage else return 500ms
  slots = @frame.searches[@true_beam.line].slots
  if slots.any(sprite => sprite.contains(x, @true_beam.line)) { 120ms } else { 20ms }
}

task play_lines {
  run while @playing == :line

  loop {
    await sleep(80ms)
    @last_placed = after(:line)
  }
}

// This keeps time with the display, so that no frame is skipped, which would misrepresent the
// flicker. The display's frames come a little early or late, hence the slack.
task play_frames {
  run while @playing == :frame

  slack_ms = 4.0
  var shown_at = await Window.next_frame()
  loop {
    time = await Window.next_frame()
    if time - shown_at < 1000.0 / F64(@speed.frames_a_second) - slack_ms { continue }
    shown_at = time
    @last_placed = after(:frame)
  }
}

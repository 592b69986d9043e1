// The console's picture, and what's drawn over it.
import widgets/tabs
import ../playback { Look }
import ../rules/beam { Beam }
import ../rules/console { screen_height, screen_width }
import ../rules/stretches { ending_at }
import ../workbench
import ./bitmap { Bitmap }
import ./demand { Demand }
import ./handles { Handles }
import ./outlines { Outlines }
import ./picture { PictureControl }
import ./trip { TripControl }

pub view Screen() {
  var shows_outlines = true
  live seen =
    ending_at(playback.shown_frame_number, workbench.scene.order_cycle(), playback.extent.frames)

  // They're sorted so that a blend of the whole cycle isn't made again for each frame.
  live blended = @seen.sorted()
  live frames = @blended.map(number => workbench.film.frame(number))
  live lost = playback.shown_frame.lost_rows()

  <div class="screen-bar">
    <tabs.Tabs
      id="look"
      aria-label="What the screen shows"
      items={Look.all}
      selected={playback.look}
      on.select={playback.set_look(value)}
    >
      view label(look) { {look.label} }
    </tabs.Tabs>
    <p class="lost-rows" class.none={@lost == 0}>
      "{@lost.with_noun("row", "rows")} lost this frame"
    </p>
  </div>
  <tabs.Panel id="look">
    <div class="monitor">
      <div class="glass">
        <Bitmap
          frames={if playback.look == :eye { @frames } else { [playback.shown_frame] }}
          label="The console's picture"
        />
        <svg class="overlay" viewBox="0 0 {screen_width} {screen_height}">
          if @shows_outlines and playback.look != :eye and not playback.is_racing {
            <Outlines frame={playback.frame}/>
          }
          if playback.look == :beam { <Veil beam={playback.beam}/> }
          if not playback.is_racing { <BeamMark beam={playback.beam}/> }
        </svg>
        <Handles/>
      </div>
      <div class="gutter">
        <Demand frame={playback.shown_frame} beam_line={playback.beam.line}/>
      </div>
      <div class="legend">
        if playback.look == :eye {
          <span class="blend">
            {describe_blend(@seen, playback.extent.frames, playback.is_racing)}
          </span>
        } else if playback.is_racing {
          <span>"This is the picture as a player would see it."</span>
        } else {
          <label>
            <input type="checkbox" role="switch" checked={edit @shows_outlines}/>
            "Outline the lost rows"
          </label>
        }
        <span>
          "Sprites per line: "
          <b class="kept">"in a slot"</b> ", "
          <b class="lost">"dropped"</b>
          " ↑"
        </span>
      </div>
      <div class="selection"><PictureControl/><TripControl/></div>
    </div>
  </tabs.Panel>
}

fn describe_blend(numbers: [Int], cycle: Int, is_racing: Bool) -> Text {
  if numbers.size == cycle { return "Every frame of the cycle, blended together." }
  if numbers.size == 1 { return "Just this frame, since the order never changes." }
  if is_racing { return "The last {numbers.size} frames, blended together." }
  (first, last) = (numbers[0] + 1, numbers[numbers.size - 1] + 1)
  named = if first < last {
    from_to(first, last)
  } else {
    "{from_to(first, cycle)} and {from_to(1, last)}"
  }

  "Frames {named}, blended together."
}

fn from_to(first: Int, last: Int) -> Text {
  if first == last { "{first}" } else { "{first} to {last}" }
}

// Darkens the pixels that the beam hasn't reached.
view Veil(beam: Beam) {
  <path
    class="veil"
    d="M{beam.drawn()} {beam.line}H{screen_width}V{screen_height}H0V{beam.line + 1}H{beam.drawn()}Z"
  />
}

// The marks go round the line and the pixel, so that they don't change their colors.
view BeamMark(beam: Beam) {
  <path class="beam-line" d="M0 {beam.line}H{screen_width}M0 {beam.line + 1}H{screen_width}"/>
  if beam.stage is :drawing(x) {
    <rect class="beam-pixel" x={F64(x) - 0.25} y={F64(beam.line) - 0.25} width="1.5" height="1.5"/>
  }
}

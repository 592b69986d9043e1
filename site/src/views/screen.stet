// The console's picture, and what's drawn over it.
import widgets/tabs
import ../playback { Look }
import ../rules/beam { Beam }
import ../rules/console { screen_height, screen_width }
import ../workbench
import ./bitmap { Bitmap }
import ./demand { Demand }
import ./ghosts { Ghosts }
import ./handles { Handles }

pub view Screen() {
  var shows_ghosts = true
  live frames = List.filled_by(workbench.film.size(), number => workbench.film.frame(number))
  live lost = playback.shown_frame.lost_rows()

  <div class="screen-bar">
    <tabs.Tabs
      id="look"
      aria-label="What the screen shows"
      items={Look.all}
      selected={playback.look}
      on.select={playback.set_look(value)}
    >
      view label(look) { {look.label} }
    </tabs.Tabs>
    <p class="lost-rows" class.none={@lost == 0}>
      "{@lost.with_noun("row", "rows")} lost this frame"
    </p>
  </div>
  <tabs.Panel id="look">
    <div class="monitor">
      <div class="glass">
        <Bitmap
          frames={if playback.look == :eye { @frames } else { [playback.shown_frame] }}
          label="The console's picture"
        />
        <svg class="overlay" viewBox="0 0 {screen_width} {screen_height}">
          if @shows_ghosts and playback.look != :eye and not playback.is_racing {
            <Ghosts frame={playback.frame}/>
          }
          if playback.look == :beam { <Veil beam={playback.beam}/> }
          if not playback.is_racing { <BeamMark beam={playback.beam}/> }
        </svg>
        <Handles/>
      </div>
      <div class="gutter">
        <Demand frame={playback.shown_frame} beam_line={playback.beam.line}/>
      </div>
      <div class="legend">
        if playback.look == :eye {
          <span>"Every frame of the cycle, blended together."</span>
        } else if playback.is_racing {
          <span>"This is the picture as a player would see it."</span>
        } else {
          <label>
            <input type="checkbox" role="switch" checked={edit @shows_ghosts}/>
            "Outline the lost rows"
          </label>
        }
        <span>
          "Sprites per line: "
          <b class="kept">"in a slot"</b> ", "
          <b class="lost">"dropped"</b>
          " ↑"
        </span>
      </div>
    </div>
  </tabs.Panel>
}

// Darkens the pixels that the beam hasn't reached.
view Veil(beam: Beam) {
  <path
    class="veil"
    d="M{beam.drawn()} {beam.line}H{screen_width}V{screen_height}H0V{beam.line + 1}H{beam.drawn()}Z"
  />
}

// The marks go round the line and the pixel, so that they don't change their colors.
view BeamMark(beam: Beam) {
  <path class="beam-line" d="M0 {beam.line}H{screen_width}M0 {beam.line + 1}H{screen_width}"/>
  if beam.stage is :drawing(x) {
    <rect class="beam-pixel" x={F64(x) - 0.25} y={F64(beam.line) - 0.25} width="1.5" height="1.5"/>
  }
}

// The controls that move the beam.
import icons { Icon }
import ../playback { Speed, Unit }
import ../rules/narration { narrate }

pub view Transport() {
  live beam = playback.beam
  live step = @beam.step(playback.extent)
  live steps = playback.extent.steps_in_line()

  // A screen reader couldn't keep up with the beam while it's playing.
  <p class="narration" aria-live={if playback.playing is none { "polite" } else { "off" }}>
    if playback.playing == :frame and playback.extent.frames == 1 {
      "Nothing moves and the order never changes, so every frame is the same and nothing flickers."
    } else if playback.is_racing {
      "Only the picture is playing. The panels stay on frame {@beam.frame + 1} until you pause."
    } else {
      {narrate(playback.frame, @beam)}
    }
  </p>
  <div class="scrubber">
    <button class="primary" on.click={playback.watch_line()}>
      <Icon name={icons.scan_line}/>"Watch this line"
    </button>
    <input
      type="range"
      aria-label="Step of this line"
      min="0"
      max={@steps}
      value={@step}
      on.input={playback.scrub(value)}
    />
    <button data-tip="Back to the top of this frame" on.click={playback.rewind()}>
      <Icon name={icons.rewind}/>"Rewind"
    </button>
  </div>
  <div class="steppers">
    <Stepper unit={:step} reading="Step {@step} of {@steps}"/>
    <Stepper unit={:line} reading="Line {@beam.line}"/>
    <Stepper
      unit={:frame}
      reading="Frame {playback.shown_frame_number + 1} of {playback.extent.frames}"
    />
    <label class="speed" data-tip="The faster rates make the picture flash">
      <span class="caption">"Frame rate"</span>
      <select value={playback.speed} on.change={playback.set_speed(value)}>
        for speed in Speed.all { <option value={speed.name}>{speed.label}</option> }
      </select>
    </label>
  </div>
}

view Stepper(unit: Unit, reading: Str) {
  live is_playing = playback.playing == unit
  live play_label = "{if @is_playing { "Pause" } else { "Play" }} {unit.name}s"

  <div class="stepper" role="group" aria-label={reading}>
    <span class="caption reading">{reading}</span>
    <button
      aria-label="Previous {unit.name}"
      data-tip="Previous {unit.name}"
      on.click={playback.back(unit)}
    >
      <Icon name={icons.chevron_left}/>
    </button>
    <button
      class.playing={@is_playing}
      aria-label={@play_label}
      data-tip={@play_label}
      on.click={playback.play_or_pause(unit)}
    >
      <Icon name={if @is_playing { icons.pause } else { icons.play }}/>
    </button>
    <button
      aria-label="Next {unit.name}"
      data-tip="Next {unit.name}"
      on.click={playback.forward(unit)}
    >
      <Icon name={icons.chevron_right}/>
    </button>
  </div>
}

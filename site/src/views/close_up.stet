// The layers that compete for the pixels round the beam, with the front one on top.
import ../playback
import ../rules/console { Color, screen_width }
import ../rules/scanline { winner }
import ../workbench
import ./strip { Strip }

const span = 13

pub view CloseUp() {
  live line = playback.beam.line
  live drawn = playback.beam.drawn()
  live left = (@drawn - 1 - span / 2).clamp(0, screen_width - span)
  live slots = playback.search_so_far.slots

  // The background is the layer after the last slot.
  live winning_layer: Int? = if @drawn == 0 {
    none
  } else {
    winner(@slots, @drawn - 1, @line) else playback.frame.limit
  }

  <section class="panel" aria-label="Pick each pixel">
    <h2><span class="number-badge">"3"</span>"Pick each pixel"</h2>
    <p class="hint">"The first layer with a color wins. Checkered pixels are transparent."</p>
    <div class="layers" style.--cursor={@drawn - 1 - @left} style.--span={span}>
      for slot in 0..playback.frame.limit {
        holder = @slots.get(slot)
        <Layer
          name={holder?.name() else "Empty"}
          pixels={holder?.pixels_on(@line, @left, span) else List.filled(span, none)}
          is_winner={@winning_layer == slot}
        />
      }
      <Layer
        name="Background"
        pixels={known(workbench.scene.backdrop()[@line], @left, screen_width)}
        is_winner={@winning_layer == playback.frame.limit}
      />
      <div class="result">
        <Layer name="On screen" pixels={known(playback.frame.pixels[@line], @left, @drawn)}/>
      </div>
      if @drawn > 0 { <div class="cursor"></div> }
    </div>
  </section>
}

// The part of a line that starts at `left`, with nothing from `end` on.
fn known(colors: [Color], left: Int, end: Int) -> List<Color?> {
  List.filled_by(span, offset => colors[..end].get(left + offset))
}

view Layer(name: Str, pixels: List<Color?>, is_winner: Bool = false) {
  <div class="layer" class.winner={is_winner}>
    <span class="layer-name">{name}</span>
    <Strip pixels={pixels}/>
  </div>
}

// A bar beside each line of the picture, as long as the number of sprites that want a slot there.
import ../rules/console { screen_height }
import ../rules/frame { Frame }

// The chart is this wide until a line needs more.
const usual_width = 9

pub view Demand(frame: Frame, beam_line: Int) {
  live busiest = frame.searches.map(found => found.slots.size + found.dropped_count()).max() else 0
  live width = max(@busiest, usual_width)
  live crowded = frame.searches.count(found => found.dropped_count() > 0)

  <svg
    class="demand"
    viewBox="0 0 {@width} {screen_height}"
    preserveAspectRatio="none"
    role="img"
    aria-label="Too many sprites on {@crowded.with_noun("line", "lines")}"
  >
    <rect class="current" y={beam_line} width={@width} height="1"/>
    for line, found in frame.searches key line {
      if not found.slots.is_empty() {
        <rect class="kept" y={line} width={found.slots.size} height="0.8"/>
      }
      if found.dropped_count() > 0 {
        <rect
          class="lost"
          x={found.slots.size}
          y={line}
          width={found.dropped_count()}
          height="0.8"
        />
      }
    }
    <path class="limit" d="M{frame.limit} 0V{screen_height}"/>
  </svg>
}

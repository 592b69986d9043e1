// The slots, each with the row of pixels that it holds.
import ../playback
import ../rules/narration { names }
import ../rules/sprite { Sprite }
import ./portrait { Portrait }
import ./strip { Strip }

pub view Slots() {
  live found = playback.search_so_far

  <section class="panel" aria-label="Fill the slots">
    <h2><span class="number-badge">"2"</span>"Fill the slots"</h2>
    <ol class="slots">
      for slot in 0..playback.frame.limit {
        <li class.vacant={slot >= @found.slots.size}>
          <span class="slot-number">"{slot + 1}"</span>
          if @found.slots.get(slot) is some(sprite) {
            <Holder key={sprite.id} sprite={sprite} line={playback.beam.line}/>
          } else {
            <span class="holder">"Empty"</span>
          }
        </li>
      }
    </ol>
    dropped = @found.dropped_from(playback.frame.order)
    <p class="hint turned-away" class.any={not dropped.is_empty()}>
      if dropped.is_empty() {
        "Nothing has been turned away."
      } else {
        "No room for {names(dropped)}."
      }
    </p>
  </section>
}

view Holder(sprite: Sprite, line: Int) {
  <div class="filled">
    <Portrait kind={sprite.kind}/>
    <span class="holder">
      {sprite.name()} " " <small>"row {line - sprite.y + 1} of {sprite.height()}"</small>
    </span>
    <Strip pixels={sprite.pixels_on(line, sprite.x, sprite.width())}/>
  </div>
}

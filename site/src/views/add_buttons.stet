// A button to add each kind of sprite, which stays under the pointer so that it can add another.
import browser
import page
import ../playback
import ../rules/cast { Kind }
import ../rules/console { max_sprites }
import ../workbench
import ./portrait { Portrait }

pub view AddButtons() {
  live is_full = workbench.scene.sprites.size == max_sprites

  <div class="cast" role="group" aria-label="Add a sprite">
    <span class="caption">
      if @is_full {
        "The list is full, at {max_sprites}"
      } else {
        "Add a sprite on line {playback.beam.line}"
      }
    </span>
    for kind in Kind.all {
      <button
        class="plain"
        aria-label="Add {kind.label}"
        data-tip={kind.label}
        disabled={@is_full}
        on.click={add_in_place(kind)}
      >
        <Portrait kind={kind}/>
      </button>
    }
  </div>
}

// What's above the buttons may take more or fewer lines after an add. The page scrolls by as much,
// so that the button is still under the pointer.
action add_in_place(kind: Kind) {
  overlap if running

  before = top_of_buttons()
  workbench.add(kind, playback.beam.line)
  await next_draw()
  window.scroll_by(top: top_of_buttons() - before, behavior: :instant)
}

fn top_of_buttons() -> F64 {
  page.rect(".cast button")?.y else panic("they're always on the page")
}

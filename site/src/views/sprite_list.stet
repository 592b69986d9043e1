// The list of sprites, which shows the search as it goes and can be put in another order.
import icons { Icon }
import widgets/shortcuts
import ../playback
import ../rules/scanline { Verdict }
import ../rules/sprite { Sprite }
import ../workbench
import ./add_buttons { AddButtons }
import ./portrait { Portrait }
import ./row_drag { DraggableRows }
import ./row_focus { remove_focused_row }

pub view SpriteList() {
  <section id="search" class="panel search" aria-label="Search the list" tabindex="-1">
    <h2><span class="number-badge">"1"</span>"Search the list"</h2>
    // These come before the rows, so that a new row doesn't move them.
    <AddButtons/>
    <p class="hint">
      "The rows are in frame 1's order, which dragging changes. The numbers are this frame's order."
    </p>
    if workbench.scene.sprites.is_empty() {
      <p class="hint">"There are no sprites. Add one above."</p>
    }
    <DraggableRows
      class="sprite-list"
      on.keydown={if shortcuts.keys_of(event) == "delete" { remove_focused_row(event) }}
    >
      view row(sprite) { <Row sprite={sprite}/> }
    </DraggableRows>
  </section>
}

view Row(sprite: Sprite) {
  rank = playback.frame.order.find_where(other => other.id == sprite.id) else return
  priority = workbench.scene.priority
  verdict = playback.search_so_far.verdicts.get(rank)

  <div
    id="row-{sprite.id}"
    data-sprite={sprite.id}
    class="sprite-row"
    class.checking={playback.being_checked == sprite.id}
    class.selected={workbench.selected == sprite.id}
    class.elsewhere={verdict == Verdict.elsewhere}
    // A press between the buttons gives the row the focus too, so that Delete means this sprite.
    tabindex="-1"
    // The Space that would have ended a drag mustn't scroll the page instead.
    on.keydown.space={if event.target_is_self { event.prevent_default() }}
  >
    <span class="rank" class.pinned={priority.method != :fixed and rank < priority.pinned}>
      "{rank + 1}"
    </span>
    <button
      class="plain who"
      aria-label="Select {sprite.name()}"
      on.click={Window.focus("sprite-{sprite.id}")}
    >
      <Portrait kind={sprite.kind}/>
      <span class="name">{sprite.name()}</span>
    </button>
    match verdict {
      none => <span class="verdict">"…"</span>
      some(:elsewhere) => <span class="verdict">"not here"</span>
      some(:slot(slot)) => <span class="verdict kept">"slot {slot + 1}"</span>
      some(:dropped) => <span class="verdict lost">"dropped"</span>
    }
    <button
      class="ghost icon small remove"
      aria-label="Remove {sprite.name()}"
      on.click={workbench.remove(sprite.id)}
    >
      <Icon name={icons.x}/>
    </button>
  </div>
}

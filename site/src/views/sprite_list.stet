// The list of sprites, which shows the search as it goes and can be put in another order.
import browser
import icons { Icon }
import extra/sortable
import widgets/shortcuts
import ../playback
import ../rules/scanline { Verdict }
import ../rules/sprite { Sprite }
import ../workbench
import ./add_buttons { AddButtons }
import ./portrait { Portrait }
import ./row_focus { focused_sprite, remove_focused_row }

pub view SpriteList() {
  <section id="search" class="panel search" aria-label="Search the list" tabindex="-1">
    <h2><span class="number-badge">"1"</span>"Search the list"</h2>
    // These come before the rows, so that a new row doesn't move them.
    <AddButtons/>
    <p class="hint">
      "The rows are in frame 1's order, which dragging changes. The numbers are this frame's order."
    </p>
    if workbench.scene.sprites.is_empty() {
      <p class="hint">"There are no sprites. Add one above."</p>
    }
    <Rows key={@ended_drags} on.stale={end_drag()}/>
  </section>
}

// extra/sortable can't be told to end a drag, so the rows are drawn afresh without it.
var ended_drags = 0
var is_letting_go = false

fn end_drag() {
  @ended_drags += 1
  @is_letting_go = true

  // The row itself takes the focus. On its handle, the Space that's meant to let go would lift it.
  if focused_sprite() is some(id) { Window.focus("row-{id}") }
}

// A finger that hasn't moved makes a tap as it lets go, on whatever is under it by then. The clicks
// that keys make have no `detail`.
task ignore_letting_go {
  run while @is_letting_go

  document.on_click(click => if click.detail > 0 { click.stop_propagation() }, capture: true)
  document.on_pointerdown(_ => @is_letting_go = false, capture: true)
}

// Calls `on.stale` if the scene changes while a row is held, or pressed and not yet lifted.
view Rows(on.stale) {
  live board = sortable.board(
    [workbench.scene.sprites],
    sprite => sprite.id,
    sprite => sprite.name(),
    on.move: workbench.reorder(value),
  )

  task watch_scene {
    run while @board.is_pressed or @board.holding is not none

    picked_from = copy workbench.scene
    await until workbench.scene != picked_from
    on.stale()
  }

  <sortable.Column
    class="sprite-list"
    board={@board}
    index={0}
    label="Sprites"
    on.keydown={if shortcuts.keys_of(event) == "delete" { remove_focused_row(event) }}
  >
    view row(sprite) { <Row sprite={sprite}/> }
  </sortable.Column>
}

view Row(sprite: Sprite) {
  rank = playback.frame.order.find_where(other => other.id == sprite.id) else return
  priority = workbench.scene.priority
  verdict = playback.search_so_far.verdicts.get(rank)

  <div
    id="row-{sprite.id}"
    data-sprite={sprite.id}
    class="sprite-row"
    class.checking={playback.being_checked == sprite.id}
    class.selected={workbench.selected == sprite.id}
    class.elsewhere={verdict == Verdict.elsewhere}
    // A press between the buttons gives the row the focus too, so that Delete means this sprite.
    tabindex="-1"
    // The Space that would have ended a drag mustn't scroll the page instead.
    on.keydown.space={if event.target_is_self { event.prevent_default() }}
  >
    <span class="rank" class.pinned={priority.method != :fixed and rank < priority.pinned}>
      "{rank + 1}"
    </span>
    <button
      class="plain who"
      aria-label="Select {sprite.name()}"
      on.click={Window.focus("sprite-{sprite.id}")}
    >
      <Portrait kind={sprite.kind}/>
      <span class="name">{sprite.name()}</span>
    </button>
    match verdict {
      none => <span class="verdict">"…"</span>
      some(:elsewhere) => <span class="verdict">"not here"</span>
      some(:slot(slot)) => <span class="verdict kept">"slot {slot + 1}"</span>
      some(:dropped) => <span class="verdict lost">"dropped"</span>
    }
    <button
      class="ghost icon small remove"
      aria-label="Remove {sprite.name()}"
      on.click={workbench.remove(sprite.id)}
    >
      <Icon name={icons.x}/>
    </button>
  </div>
}

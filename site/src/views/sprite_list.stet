// The list of sprites, which shows the search as it goes and can be put in another order.
import icons { Icon }
import extra/sortable { Sortable }
import widgets/shortcuts
import ../playback
import ../rules/cast { Kind }
import ../rules/console { max_sprites }
import ../rules/scanline { Verdict }
import ../rules/sprite { Sprite }
import ../workbench
import ./portrait { Portrait }

pub view SpriteList() {
  <section id="search" class="panel search" aria-label="Search the list" tabindex="-1">
    <h2><span class="number-badge">"1"</span>"Search the list"</h2>
    <p class="hint">
      "The rows are in frame 1's order, which dragging changes. The numbers are this frame's order."
    </p>
    if workbench.scene.sprites.is_empty() {
      <p class="hint">"There are no sprites. Add one below."</p>
    }
    <Sortable
      class="sprite-list"
      items={workbench.scene.sprites}
      id={sprite => sprite.id}
      name={sprite => sprite.name()}
      label="Sprites"
      on.move={workbench.reorder(value)}
      on.keydown={if shortcuts.keys_of(event) == "delete" { remove_focused_row(event) }}
    >
      view row(sprite) { <Row sprite={sprite}/> }
    </Sortable>
    <CastPicker/>
  </section>
}

// The focus goes on to the same part of a neighboring row.
fn remove_focused_row(event: KeyEvent) {
  // The page's own Delete would remove the selected sprite too.
  event.stop_propagation()

  // A key that's held down would follow the focus, and empty the list.
  if event.repeat { return }

  // Sortable draws each row's handle outside Row, so only the <li> has all of its parts.
  row = ".sprite-list > li:focus-within"
  parts = ":is(button, .sprite-row)"
  [(name, _)] = Window.find("{row} .name", "") else return
  part = Window.find("{row} {parts}", "").find_where(((_, is_focused)) => is_focused) else return
  at = workbench.scene.sprites.find_where(sprite => sprite.name() == name) else return
  id = workbench.scene.sprites[at].id
  workbench.remove(id)

  // The row is still there if the tab had missed a save, and only caught up.
  if workbench.scene.sprite(id) is not none { return }
  left = workbench.scene.sprites.size
  if left == 0 {
    Window.focus("search")
  } else {
    Window.focus_match(".sprite-list > li:nth-child({min(at + 1, left)}) {parts}", part)
  }
}

view Row(sprite: Sprite) {
  rank = playback.frame.order.find_where(other => other.id == sprite.id) else return
  priority = workbench.scene.priority
  verdict = playback.search_so_far.verdicts.get(rank)

  <div
    class="sprite-row"
    class.checking={playback.being_checked == sprite.id}
    class.selected={workbench.selected == sprite.id}
    class.elsewhere={verdict == Verdict.elsewhere}
    // A press between the buttons gives the row the focus too, so that Delete means this sprite.
    tabindex="-1"
  >
    <span class="rank" class.pinned={priority.method != :fixed and rank < priority.pinned}>
      "{rank + 1}"
    </span>
    <button
      class="plain who"
      aria-label="Select {sprite.name()}"
      on.click={Window.focus("sprite-{sprite.id}")}
    >
      <Portrait kind={sprite.kind}/>
      <span class="name">{sprite.name()}</span>
    </button>
    match verdict {
      none => <span class="verdict">"…"</span>
      some(:elsewhere) => <span class="verdict">"not here"</span>
      some(:slot(slot)) => <span class="verdict kept">"slot {slot + 1}"</span>
      some(:dropped) => <span class="verdict lost">"dropped"</span>
    }
    <button
      class="ghost icon small remove"
      aria-label="Remove {sprite.name()}"
      on.click={workbench.remove(sprite.id)}
    >
      <Icon name={icons.x}/>
    </button>
  </div>
}

view CastPicker() {
  live is_full = workbench.scene.sprites.size == max_sprites

  <div class="cast" role="group" aria-label="Add a sprite">
    <span class="caption">
      if @is_full {
        "The list is full, at {max_sprites}"
      } else {
        "Add a sprite on line {playback.beam.line}"
      }
    </span>
    for kind in Kind.all {
      <button
        class="plain"
        aria-label="Add {kind.label}"
        data-tip={kind.label}
        disabled={@is_full}
        on.click={workbench.add(kind, playback.beam.line)}
      >
        <Portrait kind={kind}/>
      </button>
    }
  </div>
}

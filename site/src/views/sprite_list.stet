// The list of sprites, which shows the search as it goes and can be put in another order.
import icons { Icon }
import extra/sortable { Sortable }
import ../playback
import ../rules/cast { Kind }
import ../rules/console { max_sprites }
import ../rules/scanline { Verdict }
import ../rules/sprite { Sprite }
import ../workbench
import ./portrait { Portrait }

pub view SpriteList() {
  <section class="panel search" aria-label="Search the list" tabindex="-1">
    <h2><span class="number-badge">"1"</span>"Search the list"</h2>
    <p class="hint">"The numbers are this frame's order. Drag a row to change it."</p>
    if workbench.scene.sprites.is_empty() {
      <p class="hint">"There are no sprites. Add one below."</p>
    }
    <Sortable
      class="sprite-list"
      items={workbench.scene.sprites}
      id={sprite => sprite.id}
      name={sprite => sprite.name()}
      label="Sprites"
      on.move={workbench.reorder(value)}
    >
      view row(sprite) { <Row sprite={sprite}/> }
    </Sortable>
    <CastPicker/>
  </section>
}

view Row(sprite: Sprite) {
  rank = playback.frame.order.find_where(other => other.id == sprite.id) else return
  priority = workbench.scene.priority
  verdict = playback.search_so_far.verdicts.get(rank)

  <div
    class="sprite-row"
    class.checking={playback.being_checked == sprite.id}
    class.selected={workbench.selected == sprite.id}
    class.elsewhere={verdict == Verdict.elsewhere}
  >
    <span class="rank" class.pinned={priority.method != :fixed and rank < priority.pinned}>
      "{rank + 1}"
    </span>
    <button
      class="plain who"
      aria-label="Select {sprite.name()}"
      on.click={Window.focus("sprite-{sprite.id}")}
    >
      <Portrait kind={sprite.kind}/>
      <span class="name">{sprite.name()}</span>
    </button>
    match verdict {
      none => <span class="verdict">"…"</span>
      some(:elsewhere) => <span class="verdict">"not here"</span>
      some(:slot(slot)) => <span class="verdict kept">"slot {slot + 1}"</span>
      some(:dropped) => <span class="verdict lost">"dropped"</span>
    }
    <button
      class="ghost icon small remove"
      aria-label="Remove {sprite.name()}"
      on.click={workbench.remove(sprite.id)}
    >
      <Icon name={icons.x}/>
    </button>
  </div>
}

view CastPicker() {
  live is_full = workbench.scene.sprites.size == max_sprites

  <div class="cast" role="group" aria-label="Add a sprite">
    <span class="caption">
      if @is_full {
        "The list is full, at {max_sprites}"
      } else {
        "Add a sprite on line {playback.beam.line}"
      }
    </span>
    for kind in Kind.all {
      <button
        class="plain"
        aria-label="Add {kind.label}"
        data-tip={kind.label}
        disabled={@is_full}
        on.click={workbench.add(kind, playback.beam.line)}
      >
        <Portrait kind={kind}/>
      </button>
    }
  </div>
}

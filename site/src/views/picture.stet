// Swaps the selected sprite's picture for another.
import icons { Icon }
import widgets/menus
import ../rules/cast { Kind }
import ../workbench
import ./portrait { Portrait }

// It isn't a Select, which would go on taking the page's shortcuts for typing once it had closed.
pub view PictureControl() {
  live sprite = workbench.selected_sprite

  <div class="picture">
    <span class="caption">"Picture"</span>
    <menus.Menu
      // The menu closes if its sprite goes.
      key={@sprite?.id}
      id="picture"
      aria-label="Picture"
      aria-description={@sprite?.kind.label}
      disabled={@sprite is none}
      popup_label="Pictures"
    >
      view label() {
        if @sprite is some(it) { <Portrait kind={it.kind}/> }
        <Icon name={icons.chevron_down}/>
      }
      for kind in Kind.all {
        <menus.RadioItem
          checked={@sprite?.kind == kind}
          autofocus={@sprite?.kind == kind}
          on.click={if @sprite is some(it) { workbench.set_kind(it.id, kind) }}
        >
          <Portrait kind={kind}/>{kind.label}
        </menus.RadioItem>
      }
    </menus.Menu>
  </div>
}

// Which row of the list has the focus, and what Delete does to it.
import ../rules/sprite { SpriteId }
import ../workbench

// extra/sortable draws each row's handle outside Row, so only the <li> has all of its parts.
const focused_item = ".sprite-list > li:focus-within"
const parts = ":is(button, .sprite-row)"

// The sprite whose row has the focus, on any of its parts.
pub fn focused_sprite() -> SpriteId? {
  [(id, _)] = Window.find("{focused_item} .sprite-row", "data-sprite") else return none
  SpriteId.of(try id.to_int())
}

// The focus goes on to the same part of a neighboring row.
pub fn remove_focused_row(event: KeyEvent) {
  // The page's own Delete would remove the selected sprite too.
  event.stop_propagation()

  // A key that's held down would follow the focus, and empty the list.
  if event.repeat { return }

  id = focused_sprite() else return
  part = Window.find("{focused_item} {parts}", "").find_where(((_, is_focused)) => is_focused)
    else return
  at = workbench.scene.sprites.find_where(sprite => sprite.id == id) else return
  workbench.remove(id)

  // The row is still there if the tab had missed a save, and only caught up.
  if workbench.scene.sprite(id) is not none { return }
  left = workbench.scene.sprites.size
  if left == 0 {
    Window.focus("search")
  } else {
    Window.focus_match(".sprite-list > li:nth-child({min(at + 1, left)}) {parts}", part)
  }
}

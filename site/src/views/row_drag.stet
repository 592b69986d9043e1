// Dragging the list's rows into another order. Any change to the scene ends a drag.
import browser
import extra/sortable
import ../rules/sprite { Sprite }
import ../workbench
import ./row_focus { focused_sprite }

pub view DraggableRows(row: view(Sprite), ...ul) {
  var ended_drags = 0

  fn end_drag() {
    @ended_drags += 1

    // The row takes the focus. On its handle, the Space that's meant to let go would lift it.
    if focused_sprite() is some(id) { Window.focus("row-{id}") }
  }

  // extra/sortable can't be told to end a drag, so the rows are drawn afresh without it.
  <Board key={@ended_drags} row={row} on.stale={end_drag()} .../>

  // A finger that hasn't moved makes a tap as it lets go, on whatever is under it by then.
  if @ended_drags > 0 { <IgnoreClicksUntilNextPress key={@ended_drags}/> }
}

// Calls `on.stale` if the scene changes while a row is held, or pressed and not yet lifted.
view Board(row: view(Sprite), on.stale, ...ul) {
  live board = sortable.board(
    [workbench.scene.sprites],
    sprite => sprite.id,
    sprite => sprite.name(),
    on.move: workbench.reorder(value),
  )

  task watch_scene {
    run while @board.is_pressed or @board.holding is not none

    picked_from = copy workbench.scene
    await until workbench.scene != picked_from
    on.stale()
  }

  <sortable.Column board={@board} index={0} label="Sprites" row={row} .../>
}

// The clicks that keys make have no `detail`, and still get through.
view IgnoreClicksUntilNextPress() {
  var has_pressed = false

  task ignore_clicks {
    run while not @has_pressed

    document.on_click(click => if click.detail > 0 { click.stop_propagation() }, capture: true)
    document.on_pointerdown(_ => @has_pressed = true, capture: true)
  }
}

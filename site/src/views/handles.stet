// The layer over the picture that takes the pointer and the keys. A press aims the beam, and also
// picks up any sprite that's there.
import browser
import ../playback
import ../rules/console { screen_height, screen_width }
import ../rules/sprite { Sprite }
import ../workbench

// `across` and `down` say how far from the sprite's home it was taken hold of.
data Grip { across: Int, down: Int }
data Press { pointer: Int, grip: Grip? }

var press: Press? = none

fn pixel_under(event: PointerEvent) -> (Int, Int) {
  x = (event.x * F64(screen_width) / event.width).floor()
  line = (event.y * F64(screen_height) / event.height).floor()
  (x.to_int_clamped(0, screen_width - 1), line.to_int_clamped(0, screen_height - 1))
}

fn begin(event: PointerEvent) {
  if event.button != 0 { return }

  // A second finger is ignored. The same pointer pressing again means that its release was missed.
  if @press is some(current) and current.pointer != event.id { return }
  workbench.put_back()
  (x, line) = pixel_under(event)
  pressed = playback.shown_frame.sprite_at(x, line, workbench.selected)
  found = workbench.scene.sprites.first_where(sprite => sprite.id == pressed?.id)
  grip = found.map(sprite => Grip { across: x - sprite.x, down: line - sprite.y })
  @press = Press { pointer: event.id, grip }
  if found is some(sprite) { workbench.pick_up(sprite) }
  workbench.select(found?.id)
  playback.aim(x, line)
  focus_in_place(if found is some(sprite) { "sprite-{sprite.id}" } else { "handles" })
}

// Window.focus would scroll the element into view, and the picture would move under the pointer.
fn focus_in_place(id: Str) {
  element = document.get_element_by_id(id) else panic("what was pressed is on the page")
  element.focus(prevent_scroll: true)
}

fn follow(event: PointerEvent) {
  current = @press else return
  if current.pointer != event.id { return }
  (x, line) = pixel_under(event)
  if current.grip is some(grip) { workbench.carry_to(x - grip.across, line - grip.down) }
  playback.aim(x, line)
}

fn finish(event: PointerEvent) {
  if @press?.pointer != event.id { return }
  @press = none
  workbench.put_down()
}

fn cancel() {
  @press = none
  workbench.put_back()
}

// A button that's let go in another window may never be reported.
task cancel_on_leaving {
  loop {
    await Window.wait_for(["blur"])
    cancel()
  }
}

fn nudge(sprite: Sprite, event: KeyEvent) {
  if event.alt or event.ctrl or event.meta { return }
  distance = if event.shift { 8 } else { 1 }
  match event.key {
    "ArrowLeft" => workbench.nudge(sprite.id, -distance, 0)
    "ArrowRight" => workbench.nudge(sprite.id, distance, 0)
    "ArrowUp" => workbench.nudge(sprite.id, 0, -distance)
    "ArrowDown" => workbench.nudge(sprite.id, 0, distance)
    else => return
  }

  event.prevent_default()
}

pub view Handles() {
  <div
    id="handles"
    class="handles"
    class.carrying={workbench.is_carrying}
    tabindex="-1"
    role="group"
    aria-label="Sprites on the screen. The arrow keys move them, and T goes to the selected one's trip."
    on.pointerdown={begin(event)}
    on.pointermove={follow(event)}
    on.pointerup={finish(event)}
    on.pointercancel={if @press?.pointer == event.id { cancel() }}
    on.keydown.escape={cancel()}
    // Otherwise the browser would focus the topmost box, which may not be the sprite that's held.
    on.mousedown={event.prevent_default()}
  >
    for sprite in workbench.scene.sprites { <Handle sprite={sprite.in_frame(playback.now.frame)}/> }
  </div>
}

view Handle(sprite: Sprite) {
  <button
    id="sprite-{sprite.id}"
    class="plain handle"
    class.selected={workbench.selected == sprite.id}
    class.checking={playback.being_checked == sprite.id}
    class.at-top={sprite.y < 6}
    aria-label="{sprite.name()} at {sprite.x}, {sprite.y}"
    style.left="{percent(sprite.x, screen_width)}%"
    style.top="{percent(sprite.y, screen_height)}%"
    style.width="{percent(sprite.width(), screen_width)}%"
    style.height="{percent(sprite.height(), screen_height)}%"
    on.focus={workbench.select(sprite.id)}
    on.keydown={nudge(sprite, event)}
  >
    <span class="tag">{sprite.name()}</span>
  </button>
}

fn percent(part: Int, whole: Int) -> F64 { 100.0 * F64(part) / F64(whole) }

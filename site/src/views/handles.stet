// The layer over the picture that takes the pointer and the keys. A press aims the beam, and also
// picks up any sprite that's there, or the far end of the selected one's path.
import browser
import icons { Icon }
import page
import ../playback
import ../rules/console { screen_height, screen_width }
import ../rules/motion { End, SpritePath }
import ../rules/sprite { Sprite }
import ../workbench
import ./path_mark { PathMark }

// `across` and `down` say how far the pointer is from the corner of the end that it holds.
data Grip { across: Int, down: Int }
data Press { pointer: Int, grip: Grip? }

var press: Press? = none

// This may be off the screen, which is where the knob has to go for the far end to reach an edge.
fn pixel_under(event: PointerEvent) -> (Int, Int) {
  x = (event.x * F64(screen_width) / event.width).floor()
  line = (event.y * F64(screen_height) / event.height).floor()
  (
    x.to_int_clamped(-screen_width, 2 * screen_width),
    line.to_int_clamped(-screen_height, 2 * screen_height),
  )
}

// The far end's knob comes before any sprite, and the rest of its box after them all. So both a
// sprite and its far end can be taken hold of, however they overlap.
fn end_under(event: PointerEvent) -> (Sprite, End)? {
  (x, line) = pixel_under(event)
  if is_over("#far-end > span", event) { return (try workbench.selected_sprite, End.far) }
  if playback.shown_frame.sprite_at(x, line, workbench.selected) is some(placed) {
    return (try workbench.scene.sprite(placed.id), End.home)
  }

  if is_over("#far-end", event) { (try workbench.selected_sprite, End.far) } else { none }
}

fn is_over(selector: Str, event: PointerEvent) -> Bool {
  box = page.rect(selector) else return false
  0.0 <= event.client_x - box.x <= box.width and 0.0 <= event.client_y - box.y <= box.height
}

fn begin(event: PointerEvent) {
  if event.button != 0 { return }

  // A second finger is ignored. The same pointer pressing again means that its release was missed.
  if @press is some(current) and current.pointer != event.id { return }
  workbench.put_back()
  (x, line) = pixel_under(event)
  playback.aim(x, line)
  (sprite, end) = end_under(event) else {
    @press = Press { pointer: event.id, grip: none }
    workbench.select(none)
    return focus_in_place("handles")
  }

  (left, top) = sprite.place_of(end)
  @press = Press { pointer: event.id, grip: Grip { across: x - left, down: line - top } }
  workbench.pick_up(sprite, end)
  workbench.select(sprite.id)
  focus_in_place(if end == :far { "far-end" } else { "sprite-{sprite.id}" })
}

// Window.focus would scroll the element into view, and the picture would move under the pointer.
fn focus_in_place(id: Str) {
  element = document.get_element_by_id(id) else panic("what was pressed is on the page")
  element.focus(prevent_scroll: true)
}

fn follow(event: PointerEvent) {
  current = @press else return
  if current.pointer != event.id { return }
  (x, line) = pixel_under(event)
  if current.grip is some(grip) { workbench.carry_to(x - grip.across, line - grip.down) }
  playback.aim(x, line)
}

fn finish(event: PointerEvent) {
  if @press?.pointer != event.id { return }
  @press = none
  workbench.put_down()
}

fn cancel() {
  @press = none
  workbench.put_back()
}

// A button that's let go in another window may never be reported.
task cancel_on_leaving {
  loop {
    await Window.wait_for(["blur"])
    cancel()
  }
}

fn nudge(sprite: Sprite, end: End, event: KeyEvent) {
  if event.alt or event.ctrl or event.meta { return }
  distance = if event.shift { 8 } else { 1 }
  match event.key {
    "ArrowLeft" => workbench.nudge(sprite.id, end, -distance, 0)
    "ArrowRight" => workbench.nudge(sprite.id, end, distance, 0)
    "ArrowUp" => workbench.nudge(sprite.id, end, 0, -distance)
    "ArrowDown" => workbench.nudge(sprite.id, end, 0, distance)
    else => return
  }

  event.prevent_default()
}

pub view Handles() {
  <div
    id="handles"
    class="handles"
    class.carrying={workbench.is_carrying}
    tabindex="-1"
    role="group"
    aria-label="Sprites on the screen. The arrow keys move them, S swaps the selected one's picture, and T goes to its trip."
    on.pointerdown={begin(event)}
    on.pointermove={follow(event)}
    on.pointerup={finish(event)}
    on.pointercancel={if @press?.pointer == event.id { cancel() }}
    on.keydown.escape={cancel()}
    // Otherwise the browser would focus the topmost box, which may not be the sprite that's held.
    on.mousedown={event.prevent_default()}
  >
    for sprite in workbench.scene.sprites {
      <Handle sprite={sprite.in_frame(playback.shown_frame_number)} rises={sprite.goes_up()}/>
      if workbench.selected == sprite.id and sprite.path is some(path) {
        <PathMark sprite={sprite} path={path}/>
        <FarEnd sprite={sprite} path={path}/>
      }
    }
  </div>
}

// The tag goes below a sprite that rises, if there's room, where it doesn't cover the path.
view Handle(sprite: Sprite, rises: Bool) {
  <button
    id="sprite-{sprite.id}"
    class="plain handle"
    class.selected={workbench.selected == sprite.id}
    class.checking={playback.being_checked == sprite.id}
    class.tag-below={sprite.y < 6 or (rises and sprite.y + sprite.height() <= screen_height - 6)}
    aria-label="{sprite.name()} at {sprite.x}, {sprite.y}"
    style.left="{percent(sprite.x, screen_width)}%"
    style.top="{percent(sprite.y, screen_height)}%"
    style.width="{percent(sprite.width(), screen_width)}%"
    style.height="{percent(sprite.height(), screen_height)}%"
    on.focus={workbench.select(sprite.id)}
    on.keydown={nudge(sprite, :home, event)}
  >
    <span class="tag">{sprite.name()}</span>
  </button>
}

view FarEnd(sprite: Sprite, path: SpritePath) {
  var side = knob_side(sprite, path)

  // The knob stays under the pointer until the drag is over.
  task follow_path {
    run while not workbench.is_carrying
    restart on sprite, path

    @side = knob_side(sprite, path)
  }

  <button
    id="far-end"
    class="plain handle far-end"
    aria-label="{sprite.name()}'s far end at {path.x}, {path.y}"
    style.left="{percent(path.x, screen_width)}%"
    style.top="{percent(path.y, screen_height)}%"
    style.width="{percent(sprite.width(), screen_width)}%"
    style.height="{percent(sprite.height(), screen_height)}%"
    on.keydown={nudge(sprite, :far, event)}
  >
    <span class="knob" data-side={@side.name}><Icon name={icons.move}/></span>
  </button>
}

type Side = left | right | above | below

// How many of the console's pixels the knob takes up, on a phone.
const knob_room = 14

// The knob is off to the side of the way that the sprite goes, so that it never hides the sprite.
// It's on the side away from home if there's room.
fn knob_side(sprite: Sprite, far: SpritePath) -> Side {
  (across, down) = (far.x - sprite.x, far.y - sprite.y)
  if down.abs() >= across.abs() {
    has_room = far.x + sprite.width() + knob_room <= screen_width
    if far.x < knob_room or (across >= 0 and has_room) { :right } else { :left }
  } else {
    has_room = far.y + sprite.height() + knob_room <= screen_height
    if far.y < knob_room or (down >= 0 and has_room) { :below } else { :above }
  }
}

fn percent(part: Int, whole: Int) -> F64 { 100.0 * F64(part) / F64(whole) }

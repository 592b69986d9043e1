import json
import test_tabs { BrowserTab, css, open_blank_tab, open_tab, role }
import ./rules/examples { example }
import ./rules/motion { Trip }
import ./rules/scene { Scene, SceneId }
import ./rules/sprite { SpriteId }

pub fn open_saved(text: Str) -> BrowserTab {
  tab = open_blank_tab()
  tab.store(:local, "scene", text)
  tab.visit("/")
  tab
}

pub fn open_scene(scene: Scene) -> BrowserTab { open_saved(json.encode(scene)) }

// What the page is used with. A touch screen makes its text and its controls larger.
pub type Device = mouse | touch

// With no scene, it's a first visit.
pub fn open_on(device: Device, width: Int, height: Int, scene: Scene? = none) -> BrowserTab {
  tab = open_blank_tab()
  if scene is some(saved) { tab.store(:local, "scene", json.encode(saved)) }
  if device == :touch { tab.add_touch_screen() }
  tab.resize(width, height)
  tab.visit("/")
  tab
}

// In a window that's 768 pixels high, with the page not scrolled and its title at the top.
pub fn expect_play_buttons_to_fit(tab: BrowserTab) {
  expect tab.bounding_box(css("html")).y == 0.0 and tab.bounding_box(css(".masthead")).y == 8.0
  buttons = tab.bounding_box(css(".steppers"))
  expect buttons.y + buttons.height <= 768.0
}

// An example in which one sprite has been given a trip.
pub fn with_trip(scene_id: SceneId, id: SpriteId, trip: Trip) -> Scene {
  var scene = example(scene_id).scene
  scene.edit_sprite(id, sprite => sprite.with_trip(trip))
  scene
}

// Parade, with Bat K diving from 104, 22 to 91, 61.
pub fn dive() -> Scene {
  var scene = with_trip(:meadow, 10, 16)
  scene.edit_sprite(10, sprite => sprite.moved_to(:far, 91, 61))
  scene
}

// Moves the pointer to the middle of one of the console's pixels.
pub fn point_at_pixel(tab: BrowserTab, x: Int, line: Int) {
  (left, top) = place_of(tab, x, line)
  tab.point_at(css("#handles"), left, top)
}

pub fn click_pixel(tab: BrowserTab, x: Int, line: Int) {
  point_at_pixel(tab, x, line)
  tab.pointer_down()
  tab.pointer_up()
}

pub fn place_of(tab: BrowserTab, x: Int, line: Int) -> (F64, F64) {
  scale = tab.bounding_box(css("#handles")).width / 128.0
  ((F64(x) + 0.5) * scale, (F64(line) + 0.5) * scale)
}

// The red, green and blue of one of the console's pixels.
pub fn pixel(tab: BrowserTab, x: Int, line: Int) -> (Int, Int, Int) {
  (left, top) = place_of(tab, x, line)
  color = tab.color_at(css(".glass canvas"), left, top)
  (color.r, color.g, color.b)
}

pub fn lost_rows(tab: BrowserTab) -> Int {
  (count, _) = tab.texts(css(".lost-rows"))[0].cut(' ')
  count.to_int() else panic("the count of lost rows isn't a number")
}

pub fn readings(tab: BrowserTab) -> List<Text> { tab.texts(css(".reading")) }

pub fn frame_shown(tab: BrowserTab) -> Int {
  readings(tab)[2].words().list()[1].to_int() else panic("the frame isn't a number")
}

// The names in the list, from its top.
pub fn names(tab: BrowserTab) -> List<Text> { tab.texts(css(".sprite-row .name")) }

pub fn focused_row(tab: BrowserTab) -> List<Text> {
  tab.texts(css(".sprite-list > li:focus-within .name"))
}

pub fn verdicts(tab: BrowserTab) -> List<Text> { tab.texts(css(".verdict")) }

// The sprite's frames with a loss, rows lost, longest gap and rows never drawn, in the chart.
pub fn figures(tab: BrowserTab, name: Str) -> List<Text> {
  tab.texts(css("tr:has([aria-label^='{name} ']) :is(.often, .total, .gap, .never)"))
}

// Gives the selected sprite this picture.
pub fn choose_picture(tab: BrowserTab, label: Str) {
  tab.click("Picture")
  tab.click(role(:menuitemradio, label))
}

// Each way that the scene can change. `arrow` and `delete` go to whatever has the focus.
pub type Change =
  | drag
  | nudge
  | trip
  | picture
  | add
  | remove
  | reorder
  | limit
  | method
  | stride
  | pinned
  | scene
  | start_over
  | undo
  | redo
  | arrow
  | delete
  | other_tab_edits
  | other_tab_chooses

// Those that this tab can make with no sprite selected.
pub const own_changes = Change.all.filter(
  change => change is not :arrow | :delete | :other_tab_edits | :other_tab_chooses
)

// What can happen while the pointer or the keys are busy with any kind of drag. After open_dragon,
// an Undo and a Redo leave the scene just as it was, and two Undos go back to Parade.
pub const interruptions: List<List<Change>> = [
  [:undo],
  [:redo],
  [:undo, :redo],
  [:undo, :undo],
  [:other_tab_edits],
  [:other_tab_chooses],
]

// Opens the Dragon scene with a step to undo and one to redo, so that every Change does something.
pub fn open_dragon(browser: Str = "tab") -> BrowserTab {
  tab = open_tab("/", browser: browser)
  for button in ["Dragon", "3 slots", "5 slots", "Undo"] { tab.click(button) }

  tab
}

pub fn make(change: Change, tab: BrowserTab) {
  match change {
    :drag => {
      point_at_pixel(tab, 12, 58)
      tab.pointer_down()
      point_at_pixel(tab, 30, 20)
      tab.pointer_up()
    }

    :nudge => tab.press_in(css("#sprite-0"), "up")
    :trip => {
      tab.click("Select Knight A")
      tab.click("8 frames")
    }

    :picture => {
      tab.click("Select Knight A")
      choose_picture(tab, "Coin")
    }

    :add => tab.click("Add Bat")
    :remove => tab.click("Remove Coil C")
    :reorder => tab.drag("Select Coil C", "Select Knight A")
    :limit => tab.click("2 slots")
    :method => tab.click("Flip")
    :stride => tab.type("Rotate by", "2 places")
    :pinned => tab.type("Pin to the front", "The first 2")
    :scene => tab.click("Invaders")
    :start_over => tab.click("Start over")
    :undo => tab.press("ctrl+z")
    :redo => tab.press("ctrl+shift+z")
    :arrow => tab.press("left")
    :delete => tab.press("delete")
    :other_tab_edits => tab.store(:local, "scene", json.encode(with_trip(:cave, 0, 8)))
    :other_tab_chooses => tab.store(:local, "scene", json.encode(example(:space).scene))
  }
}

// Opens the page on random crowded scenes, goes to random moments of them, and compares what each
// part shows with the model.
import json
import random
import test_tabs { BrowserTab, css, role }
import ./helpers { choose_picture, click_pixel, lost_rows, open_scene, readings }
import ./model { ModelFrame, drawing_at, lines_of, model_eye, model_film, model_gap, model_swap }
import ./rules/beam { Beam }
import ./rules/cast { Kind }
import ./rules/console { Color }
import ./rules/frame { Frame }
import ./rules/motion { Trip }
import ./rules/narration { names, narrate }
import ./rules/priority { Priority }
import ./rules/scene { Scene, SceneId }
import ./rules/sprite { Sprite }

with test_tabs

// How many sprites each scene has, how their order changes, and the trips of the first few.
const plans: List<(Int, Priority, List<Trip>)> = [
  (16, Priority { method: :rotate }, []),
  (13, Priority { method: :rotate, stride: 5, pinned: 2 }, []),
  (12, Priority { method: :rotate, stride: 3 }, []),
  (5, Priority { method: :rotate, stride: 7, pinned: 1 }, []),
  (10, Priority { method: :flip, pinned: 1 }, []),
  (7, Priority { method: :flip }, []),
  (8, Priority { method: :fixed, pinned: 3 }, []),
  (6, Priority { method: :rotate, pinned: 1 }, [8, 8, 8, 8]),
  (9, Priority { method: :rotate, stride: 3 }, [16, 8, 32, 16, 8]),
  (7, Priority { method: :flip }, [8, 16, 16, 8, 16, 8, 16]),
  (5, Priority { method: :fixed }, [32, 8, 16]),
]

// The sprites stand close enough to overlap and compete, and their ids aren't in the list's order.
fn crowded_scene(plan: Int, edit rng: random.Rng) -> Scene {
  (count, priority, trips) = plans[plan]
  var ids = List.filled_by(16, id => id)
  rng.shuffle(edit ids)
  (left, top) = (rng.below(120) - 12, rng.below(70) - 8)
  var sprites = ids[..count].map(id => {
    Sprite(id, Kind.all[rng.below(Kind.all.size)], left + rng.below(40), top + rng.below(20))
  })

  for at, trip in trips {
    sprites[at] =
      sprites[at].with_trip(trip).moved_to(:far, rng.below(128), top + rng.below(40) - 10)
  }

  Scene {
    id: SceneId.all[rng.below(SceneId.all.size)],
    sprites,
    limit: 1 + rng.below(sprites.size / 2),
    priority,
  }
}

// A pixel inside the box of one of the sprites.
fn somewhere_in(sprites: [Sprite], edit rng: random.Rng) -> (Int, Int) {
  sprite = sprites[rng.below(sprites.size)]
  art = sprite.kind.art()
  (sprite.x + rng.below(art.width), sprite.y + rng.below(art.rows.size))
}

fn page_with(number: Int, film: [ModelFrame]) -> List<Int> {
  List.filled_by(film.size, other => other).filter(other => other / 16 == number / 16)
}

fn go_to_any_frame(tab: BrowserTab, film: [ModelFrame], edit rng: random.Rng) -> Size {
  number = rng.below(film.size)
  if film.size > 16 {
    page = page_with(number, film)
    tab.type("Frames in the thumbnails", "Frames {page[0] + 1}–{page[0] + page.size}")
  }

  if film.size > 1 { tab.click("Go to frame {number + 1}") }
  number
}

test "the list, the slots and the close-up follow the model through any frame" {
  set_time_limit(120s)
  plan = each(0..plans.size)
  var rng = random.new(plan)
  scene = crowded_scene(plan, edit rng)
  film = model_film(scene)
  tab = open_scene(scene)
  pinned = if scene.priority.method == :fixed { 0 } else { scene.priority.pinned }
  expect tab.texts(css(".sprite-row:has(.pinned) .name")) == names_of(scene.sprites[..pinned])
  for _ in 0..2 {
    number = go_to_any_frame(tab, film, edit rng)
    frame = film[number]
    placed = scene.sprites.map(sprite => frame.placed(sprite))
    expect List.filled_by(placed.size, at => tab.name_of(css("#sprite-{placed[at].id}")))
      == placed.map(sprite => "{sprite.name()} at {sprite.x}, {sprite.y}")
    (x, line) = somewhere_in(placed, edit rng)
    click_pixel(tab, x, line)
    expect readings(tab)[1..] == ["Line {line}", "Frame {number + 1} of {film.size}"]
    expect_search(tab, frame, line)
    expect_close_up(tab, frame, x, line)
    expect_narration(tab, frame, Beam { frame: number, line, stage: :drawing(x) })

    checked = 1 + rng.below(scene.sprites.size)
    tab.type("Step of this line", "{checked}")
    expect_search(tab, frame.first(checked), line)
    expect tab.texts(css(".checking .name")) == [frame.order[checked - 1].name()]
    expect_narration(tab, frame, Beam { frame: number, line, stage: :searching(checked) })
    expect tab.texts(css(".rank"))
      == placed.filter_map(sprite => frame.order.find(sprite)).map(rank => "{rank + 1}")
  }
}

fn names_of(sprites: [Sprite]) -> List<Text> { sprites.map(sprite => sprite.name()) }

fn expect_search(tab: BrowserTab, searched: ModelFrame, line: Int) {
  (kept, dropped) = (searched.kept(line), searched.dropped(line))
  expect tab.texts(css(".verdict")) == searched.scene.sprites.map(listed => {
    sprite = searched.order.first_where(other => other.id == listed.id) else return "…"
    if kept.find(sprite) is some(slot) {
      "slot {slot + 1}"
    } else if dropped.has(sprite) {
      "dropped"
    } else {
      "not here"
    }
  })

  expect tab.texts(css(".elsewhere .verdict"))
    == List.filled(searched.order.size - kept.size - dropped.size, "not here")
  expect tab.count(css(".slots .vacant")) == searched.scene.limit - kept.size

  holders = kept.map(it => "{it.name()} row {line - it.y + 1} of {lines_of(it).size}")
  expect tab.texts(css(".holder"))
    == holders + List.filled(searched.scene.limit - kept.size, "Empty")
  expect tab.texts(css(".turned-away")) == [
    if dropped.is_empty() {
      "Nothing has been turned away."
    } else {
      "No room for {names(dropped)}."
    },
  ]
  for slot, sprite in kept {
    expect_strip(tab, ".slots li:nth-child({slot + 1})", sprite.kind.art().rows[line - sprite.y])
  }
}

fn expect_close_up(tab: BrowserTab, frame: ModelFrame, x: Int, line: Int) {
  left = (x - 6).clamp(0, 115)
  columns = List.filled_by(13, offset => left + offset)
  kept = frame.kept(line)
  winner = kept.first_where(sprite => drawing_at(sprite, x, line) is not none)
  expect tab.texts(css(".winner")) == [winner?.name() else "Background"]
  expect tab.texts(css(".layer-name"))[..kept.size] == names_of(kept)
  for slot, sprite in kept {
    pixels = columns.map(column => drawing_at(sprite, column, line))
    expect_strip(tab, ".layers > .layer:nth-child({slot + 1})", pixels)
  }

  backdrop = columns.map(column => some(frame.scene.backdrop()[line][column]))
  expect_strip(tab, ".layers > .layer:nth-child({frame.scene.limit + 1})", backdrop)
  drawn = columns.filter(column => column <= x).map(column => some(frame.color(column, line)))
  expect_strip(tab, ".result", drawn)
}

// The strip has a square of the right color for each of these pixels, and no others.
fn expect_strip(tab: BrowserTab, place: Str, pixels: [Color?]) {
  var squares = List<Text>()
  for x, pixel in pixels {
    if pixel is some(color) {
      squares.push("[x='{x}'][fill='rgb({color.r} {color.g} {color.b})']")
    }
  }

  expect tab.count(css("{place} .strip rect")) == squares.size
  expect tab.count(css("{place} .strip rect:is({squares.join(", ")})")) == squares.size
}

// narration.tests checks the words. This checks which frame and step they're about.
fn expect_narration(tab: BrowserTab, frame: ModelFrame, beam: Beam) {
  drawn = Frame.draw(frame.order, frame.scene.limit, frame.scene.backdrop())
  expect tab.texts(css(".narration")) == [narrate(drawn, beam)]
}

// The scene is changed halfway, so that a canvas or a figure that's left over from before is
// caught.
test "the pictures, the outlines and the chart follow the model, before and after a change" {
  set_time_limit(120s)
  plan = each(0..plans.size)
  var rng = random.new(100 + plan)
  var scene = crowded_scene(plan, edit rng)
  tab = open_scene(scene)
  expect_film(tab, model_film(scene), edit rng)

  moved = scene.sprites[rng.below(scene.sprites.size)]
  (key, down) = if moved.y < 40 { ("shift+down", 8) } else { ("shift+up", -8) }
  tab.press_in(css("#sprite-{moved.id}"), key)
  scene.edit_sprite(moved.id, sprite => sprite.moved_to(:home, moved.x, moved.y + down))
  expect_film(tab, model_film(scene), edit rng)
}

// Nothing is pressed between the swap and the first readings, so they have to follow at once.
test "every part follows a swap, in whichever frame and line it's made" {
  set_time_limit(120s)
  plan = each(0, 4, 7, 8, 10)
  var rng = random.new(200 + plan)
  var scene = crowded_scene(plan, edit rng)
  tab = open_scene(scene)
  before = model_film(scene)
  number = go_to_any_frame(tab, before, edit rng)
  at = rng.below(3)
  swapped = copy scene.sprites[at]
  (x, line) = somewhere_in([before[number].placed(swapped)], edit rng)
  click_pixel(tab, x, line)
  tab.focus(css("#sprite-{swapped.id}"))
  kind = Kind.all.filter(other => other != swapped.kind)[rng.below(11)]
  choose_picture(tab, kind.label)

  scene.sprites[at] = model_swap(swapped, kind)
  film = model_film(scene)
  frame = film[number]
  expect json.decode<Scene>(tab.stored(:local, "scene") else panic("a swap is saved")) == scene
  expect readings(tab)[1..] == ["Line {line}", "Frame {number + 1} of {before.size}"]
  expect tab.texts(css(".name")) == names_of(scene.sprites)
  expect lost_rows(tab) == frame.lost_rows()
  expect_picture(tab, "The console's picture", [frame], edit rng)
  expect_outlines(tab, ".glass", frame)
  expect_search(tab, frame, line)
  expect_close_up(tab, frame, x, line)
  expect_chart(tab, film, number)
  expect_film(tab, film, edit rng)
}

fn expect_film(tab: BrowserTab, film: [ModelFrame], edit rng: random.Rng) {
  number = go_to_any_frame(tab, film, edit rng)
  frame = film[number]
  expect lost_rows(tab) == frame.lost_rows()
  expect_picture(tab, "The console's picture", [frame], edit rng)
  expect_outlines(tab, ".glass", frame)
  expect_demand(tab, frame)
  expect_chart(tab, film, number)
  if film.size > 1 {
    expect_comparison(tab, film[(number - 1).floor_mod(film.size)], frame, edit rng)
    page = page_with(number, film)
    thumbnail = page[rng.below(page.size)]
    expect_picture(tab, "Frame {thumbnail + 1}", [film[thumbnail]], edit rng)
    other = rng.below(film.size)
    tab.type("Compare with", "Frame {other + 1}")
    expect_comparison(tab, film[other], frame, edit rng)
    tab.type("Compare with", "The frame before")
  }

  tab.click("What the eye sees")
  expect_picture(tab, "The console's picture", model_eye(film, number), edit rng)
  tab.click("Whole frame")
  expect_worst(tab, film)
}

fn expect_worst(tab: BrowserTab, film: [ModelFrame]) {
  var worst = 0, most = 0
  for number, frame in film {
    rows = frame.lost_rows()
    if rows > most { (worst, most) = (number, rows) }
  }

  tab.click("Worst frame: {most.with_noun("row", "rows")}")
  expect readings(tab)[2] == "Frame {worst + 1} of {film.size}"
}

// Reading a pixel is slow, so this tries one in each sprite's box.
fn expect_picture(tab: BrowserTab, label: Str, frames: [ModelFrame], edit rng: random.Rng) {
  expect_pixels(tab, label, frames, frames[0].order.map(sprite => somewhere_in([sprite], edit rng)))
}

fn expect_pixels(tab: BrowserTab, label: Str, frames: [ModelFrame], pixels: [(Int, Int)]) {
  canvas = role(:img, label)
  box = tab.bounding_box(canvas)
  for (x, line) in pixels {
    colors = frames.map(frame => frame.color(x, line))

    // color_at may refuse a point within a window's pixel of the top or the left, so this aims past
    // the middle.
    shown = tab.color_at(
      canvas,
      (F64(x) + 0.75) * box.width / 128.0,
      (F64(line) + 0.75) * box.height / 80.0,
    )
    expect shown.a == 255
    expect (shown.r, shown.g, shown.b)
      == (
        colors.sum(color => Int(color.r)) / colors.size,
        colors.sum(color => Int(color.g)) / colors.size,
        colors.sum(color => Int(color.b)) / colors.size,
      )
  }
}

fn expect_outlines(tab: BrowserTab, place: Str, frame: ModelFrame) {
  losers = frame.order.filter(sprite => not frame.lost(sprite).is_empty())
  expect tab.count(css("{place} .outlined-rows")) == losers.size
  for sprite in losers {
    var squares = ""
    for line in frame.lost(sprite) {
      for x in 0..128 {
        if drawing_at(sprite, x, line) is not none { squares.add("M{x} {line}h1v1h-1z") }
      }
    }

    expect tab.attribute(css("{place} [data-sprite='{sprite.id}'] .inside"), "d") == squares
  }
}

fn expect_demand(tab: BrowserTab, frame: ModelFrame) {
  var bars = List<Text>()
  for line in 0..80 {
    (kept, dropped) = (frame.kept(line).size, frame.dropped(line).size)
    if kept > 0 { bars.push(".kept[y='{line}'][width='{kept}']") }
    if dropped > 0 {
      bars.push(".lost[y='{line}'][x='{kept}'][width='{dropped}']")
    }
  }

  lines = List.filled_by(80, line => line)
  crowded = lines.count(line => not frame.dropped(line).is_empty())
  expect tab.is_visible(role(:img, "Too many sprites on {crowded.with_noun("line", "lines")}"))
  busiest = lines.map(line => frame.kept(line).size + frame.dropped(line).size).max() else 0
  expect tab.attribute(css(".demand"), "viewBox") == "0 0 {max(busiest, 9)} 80"
  expect tab.count(css(".demand :is(.kept, .lost)")) == bars.size
  expect tab.count(css(".demand :is({bars.join(", ")})")) == bars.size
}

fn expect_chart(tab: BrowserTab, film: [ModelFrame], number: Size) {
  page = page_with(number, film)
  frames = if film.size > 16 { " in frames {page[0] + 1} to {page[0] + page.size}" } else { "" }
  var rows = List<Text>(), flickering = 0, starved = 0
  for sprite in film[0].scene.sprites {
    own_rows = film.map(frame => frame.own_rows_lost(sprite))
    lost = own_rows.map(lost_then => lost_then.size)
    gone = own_rows[0].count(row => own_rows.all(lost_then => lost_then.has(row)))
    often = "{lost.count(count => count > 0)} of {film.size}"
    gap = model_gap(film, sprite).map(length => "{length}") else "always"
    rows.push(
      "{sprite.name()} {often} {lost.sum()} {lost[number]} {gap} {gone.with_noun("row", "rows")}"
    )
    counts = page.map(shown => "{lost[shown]}").join(", ")
    expect tab.is_visible(role(:img, "{sprite.name()} loses {counts}{frames}"))
    expect_bars(tab, sprite, lost, page)
    if gone > 0 { starved += 1 } else if lost.sum() > 0 { flickering += 1 }
  }

  expect tab.texts(css(".losses tbody tr")) == rows
  expect tab.count(css(".never.some")) == starved

  // The sentence leaves out a count that's zero.
  numbers = tab.texts(css(".summary"))[0].words().list().filter_map(word => word.to_int())
  expect numbers == [starved, flickering].filter(count => count > 0)
}

// One bar is the share of the frames with a loss, and the others the share of the sprite in each.
fn expect_bars(tab: BrowserTab, sprite: Sprite, lost: [Int], page: [Int]) {
  row = "tr:has([aria-label^='{sprite.name()} '])"
  often = 100 * lost.count(count => count > 0) / lost.size
  expect tab.attribute(css("{row} .track .bar"), "style") == "width: {often}%;"

  bars = List.filled_by(page.size, at => {
    share = 100 * lost[page[at]] / lines_of(sprite).size
    ".frame:nth-child({at + 1}):has(.bar[style='height: {share}%;'])"
  })

  expect tab.count(css("{row} :is({bars.join(", ")})")) == page.size
}

fn expect_comparison(tab: BrowserTab, before: ModelFrame, after: ModelFrame, edit rng: random.Rng) {
  expect tab.texts(css(".came-back li")) == lost_only_in(before, after)
  expect tab.texts(css(".vanished li")) == lost_only_in(after, before)
  for (label, frame) in [("The frame to compare with", before), ("The present frame", after)] {
    expect_picture(tab, label, [frame], edit rng)
    expect_outlines(tab, ".still:has([aria-label='{label}'])", frame)
  }
}

fn lost_only_in(frame: ModelFrame, other: ModelFrame) -> List<Text> {
  var items = List<Text>()
  for sprite in frame.scene.sprites {
    rows = frame.own_rows_lost(sprite).count(row => not other.own_rows_lost(sprite).has(row))
    if rows > 0 {
      items.push("{sprite.name()} {rows.with_noun("row", "rows")}")
    }
  }

  if items.is_empty() { ["Nothing"] } else { items }
}

// Two sprites overlap in each corner, and the two frames differ in all four.
fn cornered_scene(scene_id: SceneId) -> Scene {
  var sprites = List<Sprite>()
  for (x, y) in [(0, 0), (127, 0), (0, 79), (127, 79)] {
    for kind in [Kind.bat, :slime] { sprites.push(Sprite(sprites.size, kind, x, y)) }
  }

  Scene { id: scene_id, sprites, limit: 3, priority: Priority { method: :flip } }
}

fn all_pixels() -> List<(Int, Int)> { List.filled_by(128 * 80, at => (at % 128, at / 128)) }

// Each run reads a quarter of the lines, to stay well within its time.
test "the console's picture has every pixel of a frame, and of a blend" {
  set_time_limit(120s)
  (look, quarter) = (each("Whole frame", "What the eye sees"), each(0..4))
  scene = cornered_scene(:meadow)
  film = model_film(scene)
  tab = open_scene(scene)
  tab.click("Next frame")
  tab.click(look)
  frames = if look == "Whole frame" { film[1..] } else { film[..] }
  expect_pixels(
    tab,
    "The console's picture",
    frames,
    all_pixels().filter(((_, line)) => line / 20 == quarter),
  )
}

test "each picture has every pixel of its four edges, on each backdrop" {
  set_time_limit(120s)
  scene = cornered_scene(each(SceneId.all))
  film = model_film(scene)
  edges = all_pixels().filter(((x, line)) => x is 0 | 127 or line is 0 | 79)
  tab = open_scene(scene)
  expect_pixels(tab, "The console's picture", film[..1], edges)
  expect_pixels(tab, "The present frame", film[..1], edges)
  expect_pixels(tab, "The frame to compare with", film[1..], edges)
  tab.click("Fixed")
  expect_pixels(tab, "The only frame", film[..1], edges)
  tab.click("Flip")

  // The thumbnails' edges are only wide enough for color_at when they're in a single column.
  tab.resize(240, 800)
  expect_pixels(tab, "Frame 1", film[..1], edges)
  expect_pixels(tab, "Frame 2", film[1..], edges)
}

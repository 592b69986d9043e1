// Opens the page on random crowded scenes, goes to random moments of them, and compares what each
// part shows with the model.
import json
import random
import test_tabs { BrowserTab, css, open_blank_tab }
import ./helpers { click_pixel, readings }
import ./model { ModelFrame, drawing_at, lines_of, model_film }
import ./rules/beam { Beam }
import ./rules/cast { Kind }
import ./rules/console { Color }
import ./rules/frame { Frame }
import ./rules/narration { names, narrate }
import ./rules/priority { Method, Priority }
import ./rules/scene { Scene, Setting }
import ./rules/sprite { Sprite }

with test_tabs

// The sprites stand close enough to overlap and compete, and their ids aren't in the list's order.
fn crowded_scene(edit rng: random.Rng, method: Method) -> Scene {
  var ids = List.filled_by(16, id => id)
  rng.shuffle(edit ids)
  (left, top) = (rng.below(120) - 12, rng.below(70) - 8)
  sprites = ids[..5 + rng.below(12)].map(id => {
    Sprite(id, Kind.all[rng.below(Kind.all.size)], left + rng.below(40), top + rng.below(20))
  })

  Scene {
    setting: Setting.all[rng.below(Setting.all.size)],
    sprites,
    limit: 1 + rng.below(sprites.size / 2),
    priority: Priority { method, stride: 1 + rng.below(4), pinned: rng.below(3) },
  }
}

fn open_scene(scene: Scene) -> BrowserTab {
  tab = open_blank_tab()
  tab.store(:local, "scene", json.encode(scene))
  tab.visit("/")
  tab
}

// A pixel inside the box of one of the sprites.
fn somewhere_in(sprites: [Sprite], edit rng: random.Rng) -> (Int, Int) {
  sprite = sprites[rng.below(sprites.size)]
  art = sprite.kind.art()
  (sprite.x + rng.below(art.width), sprite.y + rng.below(art.rows.size))
}

test "the list, the slots and the close-up follow the model through any frame" {
  set_time_limit(120s)
  var rng = random.new(each(0..8))
  scene = crowded_scene(edit rng, if rng.below(4) == 0 { :flip } else { :rotate })
  film = model_film(scene)
  tab = open_scene(scene)
  for _ in 0..2 {
    number = rng.below(film.size)
    frame = film[number]
    if film.size > 1 { tab.click("Go to frame {number + 1}") }

    (x, line) = somewhere_in(scene.sprites, edit rng)
    click_pixel(tab, x, line)
    expect readings(tab)[1..] == ["Line {line}", "Frame {number + 1} of {film.size}"]
    expect_search(tab, frame, line)
    expect_close_up(tab, frame, x, line)
    expect_narration(tab, frame, Beam { frame: number, line, stage: :drawing(x) })

    checked = 1 + rng.below(scene.sprites.size)
    tab.type("Step of this line", "{checked}")
    expect_search(tab, frame.first(checked), line)
    expect tab.texts(css(".checking .name")) == [frame.order[checked - 1].name()]
    expect_narration(tab, frame, Beam { frame: number, line, stage: :searching(checked) })
    expect tab.texts(css(".rank"))
      == scene.sprites.filter_map(sprite => frame.order.find(sprite)).map(rank => "{rank + 1}")
  }
}

fn expect_search(tab: BrowserTab, searched: ModelFrame, line: Int) {
  (kept, dropped) = (searched.kept(line), searched.dropped(line))
  expect tab.texts(css(".verdict")) == searched.scene.sprites.map(sprite => {
    if kept.find(sprite) is some(slot) {
      "slot {slot + 1}"
    } else if dropped.has(sprite) {
      "dropped"
    } else if searched.order.has(sprite) {
      "not here"
    } else {
      "…"
    }
  })

  holders = kept.map(it => "{it.name()} row {line - it.y + 1} of {lines_of(it).size}")
  expect tab.texts(css(".holder"))
    == holders + List.filled(searched.scene.limit - kept.size, "Empty")
  expect tab.texts(css(".turned-away")) == [
    if dropped.is_empty() {
      "Nothing has been turned away."
    } else {
      "No room for {names(dropped)}."
    },
  ]
  for slot, sprite in kept {
    expect_strip(tab, ".slots li:nth-child({slot + 1})", sprite.kind.art().rows[line - sprite.y])
  }
}

fn expect_close_up(tab: BrowserTab, frame: ModelFrame, x: Int, line: Int) {
  left = (x - 6).clamp(0, 115)
  columns = List.filled_by(13, offset => left + offset)
  kept = frame.kept(line)
  winner = kept.first_where(sprite => drawing_at(sprite, x, line) is not none)
  expect tab.texts(css(".winner")) == [winner?.name() else "Background"]
  expect tab.texts(css(".layer-name"))[..kept.size] == kept.map(sprite => sprite.name())
  for slot, sprite in kept {
    pixels = columns.map(column => drawing_at(sprite, column, line))
    expect_strip(tab, ".layers > .layer:nth-child({slot + 1})", pixels)
  }

  backdrop = columns.map(column => some(frame.scene.setting.backdrop()[line][column]))
  expect_strip(tab, ".layers > .layer:nth-child({frame.scene.limit + 1})", backdrop)
  drawn = columns.filter(column => column <= x).map(column => some(frame.color(column, line)))
  expect_strip(tab, ".result", drawn)
}

// The strip has a square of the right color for each of these pixels, and no others.
fn expect_strip(tab: BrowserTab, place: Str, pixels: [Color?]) {
  var squares = List<Text>()
  for x, pixel in pixels {
    if pixel is some(color) {
      squares.push("[x='{x}'][fill='rgb({color.r} {color.g} {color.b})']")
    }
  }

  expect tab.count(css("{place} .strip rect")) == squares.size
  expect tab.count(css("{place} .strip rect:is({squares.join(", ")})")) == squares.size
}

// narration.tests checks the words. This checks which frame and step they're about.
fn expect_narration(tab: BrowserTab, frame: ModelFrame, beam: Beam) {
  drawn = Frame.draw(frame.order, frame.scene.limit, frame.scene.setting.backdrop())
  expect tab.texts(css(".narration")) == [narrate(drawn, beam)]
}

import ../model { model_film, model_gap }
import ./cast { Kind }
import ./comparison { compare }
import ./examples { example }
import ./losses { chart }
import ./priority { Priority }
import ./scene { SceneId }

test "a fixed order has one frame, and what it loses is never drawn" {
  scene = example(:meadow).scene
  film = Film(scene)

  // The second mushroom is fifth on lines 56 to 59, and the last slime is always at least fifth.
  expect film.rows_lost_by(scene.sprites[4]) == [4] and film.rows_never_drawn(scene.sprites[4]) == 4
  expect film.rows_lost_by(scene.sprites[5]) == [10]
  expect film.rows_lost_by(scene.sprites[0]) == [0]
}

test "flipping seven aliens through three slots starves the middle one" {
  scene = example(:space).scene
  film = Film(scene)
  expect film.rows_lost_by(scene.sprites[0]) == [0, 10]
  expect film.rows_lost_by(scene.sprites[3]) == [10, 10]
  expect film.rows_lost_by(scene.sprites[6]) == [10, 0]
  expect film.rows_never_drawn(scene.sprites[0]) == 0
  expect film.rows_never_drawn(scene.sprites[3]) == 10
  expect film.summary() == Summary { flickering: 6, starved: 1 }
}

test "a sprite that loses different rows in each frame isn't starved" {
  sprites = [Sprite(0, :coin, 0, 4), Sprite(1, :coin, 20, 8), Sprite(2, :coin, 40, 12)]
  film = Film(Scene { id: :space, sprites, limit: 1, priority: Priority { method: :flip } })
  expect film.rows_lost_by(sprites[1]) == [4, 4] and film.rows_never_drawn(sprites[1]) == 0
}

test "rotating by one draws every row in some frame" (scene_id: SceneId) {
  scene = Scene { ..example(scene_id).scene, limit: 1, priority: Priority { method: :rotate } }
  expect Film(scene).summary().starved == 0
}

test "the order decides who loses rows, but not how many are lost" (
  scene_id: SceneId,
  priority: Priority,
) {
  scene = example(scene_id).scene
  (before, after) = (Film(scene), Film(Scene { ..scene, priority }))
  for number in 0..after.size() {
    expect after.frame(number).lost_rows() == before.frame(number).lost_rows()
  }
}

test "the cycle is the least common multiple of the order's cycle and every trip" {
  var scene = example(:cave).scene
  scene.edit_sprite(0, sprite => sprite.with_trip(16))
  scene.edit_sprite(1, sprite => sprite.with_trip(8))
  expect Film(scene).size() == 144
  scene.priority.pinned = 4
  expect Film(scene).size() == 48
  scene.priority.method = :flip
  expect Film(scene).size() == 16
}

// These keep the homes close together, so that the sprites compete. A far end may be anywhere.
type Near = Int where 0 <= it < 24
type Anywhere = Int where 0 <= it < 128
type Pace = Int where 0 <= it <= 3
type Crowd = List<(Kind, Near, Pace, Anywhere, Anywhere)> where it.size <= 6
type Few = Int where 0 <= it <= 2

test "a moving scene's frames and figures agree with the model" (
  crowd: Crowd,
  spare_slots: Few,
  priority: Priority,
  pinned: Few,
) {
  set_time_limit(120s)
  var sprites = List<Sprite>()
  for at, (kind, y, pace, far_x, far_y) in crowd {
    sprite = Sprite(15 - 2 * at, kind, 20 * at, y)
    trip = [none, some(8), some(16), some(32)][pace]
    sprites.push(sprite.with_trip(trip).moved_to(:far, far_x, far_y))
  }

  limit = 1 + spare_slots
  scene = Scene { id: :space, sprites, limit, priority: Priority { ..priority, pinned } }
  (film, model) = (Film(scene), model_film(scene))
  expect film.size() == model.size
  for number, frame in model { expect scene.order(number) == frame.order }

  totals = model.map(frame => frame.lost_rows())
  most = totals.max() else 0
  expect film.worst()?.rows == totals.first_where(rows => rows == most and rows > 0)
  expect film.worst()?.frame == totals.find_where(rows => rows == most and rows > 0)

  for at, row in chart(film) {
    lost = model.map(frame => frame.own_rows_lost(sprites[at]))
    expect row.by_frame == lost.map(rows => rows.size)
    expect row.never_drawn == lost[0].count(own => lost.all(rows => rows.has(own)))
    expect row.gap == (model_gap(model, sprites[at]) else model.size)

    middle = model.size / 2
    change = compare(film, 0, middle).came_back.first_where(it => it.sprite == sprites[at])
    expect (change?.rows else 0) == lost[0].count(own => not lost[middle].has(own))
  }
}

import ./examples { example }
import ./priority { Priority }
import ./scene { Setting }

test "a fixed order has one frame, and what it loses is never drawn" {
  scene = example(:meadow).scene
  film = Film(scene)

  // The second mushroom is fifth on lines 56 to 59, and the last slime is always at least fifth.
  expect film.rows_lost_by(scene.sprites[4]) == [4] and film.rows_never_drawn(scene.sprites[4]) == 4
  expect film.rows_lost_by(scene.sprites[5]) == [10]
  expect film.rows_lost_by(scene.sprites[0]) == [0]
}

test "flipping seven aliens through three slots starves the middle one" {
  scene = example(:space).scene
  film = Film(scene)
  expect film.rows_lost_by(scene.sprites[0]) == [0, 10]
  expect film.rows_lost_by(scene.sprites[3]) == [10, 10]
  expect film.rows_lost_by(scene.sprites[6]) == [10, 0]
  expect film.rows_never_drawn(scene.sprites[0]) == 0
  expect film.rows_never_drawn(scene.sprites[3]) == 10
  expect film.summary() == Summary { flickering: 6, starved: 1 }
}

test "a sprite that loses different rows in each frame isn't starved" {
  sprites = [Sprite(0, :coin, 0, 4), Sprite(1, :coin, 20, 8), Sprite(2, :coin, 40, 12)]
  film = Film(Scene { setting: :space, sprites, limit: 1, priority: Priority { method: :flip } })
  expect film.rows_lost_by(sprites[1]) == [4, 4] and film.rows_never_drawn(sprites[1]) == 0
}

test "rotating by one draws every row in some frame" (setting: Setting) {
  scene = Scene { ..example(setting).scene, limit: 1, priority: Priority { method: :rotate } }
  expect Film(scene).summary().starved == 0
}

test "the order decides who loses rows, but not how many are lost" (
  setting: Setting,
  priority: Priority,
) {
  scene = example(setting).scene
  lost = Film(scene).frames[0].lost_rows()
  expect Film(Scene { ..scene, priority }).frames.all(frame => frame.lost_rows() == lost)
}

import json
import ./examples { example }

fn empty_scene() -> Scene {
  Scene { id: :meadow, sprites: [], limit: 4, priority: Priority {} }
}

test "a new sprite goes last, across the line, and clear of the others" (kind: Kind) {
  var scene = empty_scene()
  for _ in 0..3 { _ = scene.add(kind, 40) }

  expect scene.sprites.map(sprite => sprite.id) == [0, 1, 2]
  expect scene.sprites.all(sprite => sprite.is_on(40))
  for x in 0..screen_width {
    expect scene.sprites.count(sprite => sprite.contains(x, 40)) <= 1
  }
}

test "a new sprite crosses the first or the last line too" (kind: Kind) {
  var scene = empty_scene()
  _ = scene.add(kind, 0)
  _ = scene.add(kind, 79)
  expect scene.sprites[0].is_on(0) and scene.sprites[1].is_on(79)
}

test "the list holds sixteen, and a removed sprite's letter is used again" {
  var scene = empty_scene()
  for id in 0..16 { expect scene.add(:coin, 10) == id }

  expect scene.add(:coin, 10) is none and scene.sprites.size == 16
  scene.remove(5)
  expect scene.add(:bat, 10) == 5 and scene.sprites[15].name() == "Bat F"
}

test "changing or removing a sprite that has gone changes nothing" {
  var scene = example(:space).scene
  scene.edit_sprite(15, sprite => sprite.moved_to(:home, 1, 1).moved_to(:far, 1, 1))
  scene.edit_sprite(15, sprite => sprite.with_trip(8).with_kind(:coin))
  scene.remove(15)
  expect scene == example(:space).scene
}

test "a swap goes by the sprite's letter, and keeps its place in the list" {
  var scene = example(:cave).scene
  scene.sprites = scene.sprites.reversed()
  var expected = copy scene
  expected.sprites[9] = Sprite(0, :bubble, 8, 50)
  scene.edit_sprite(0, sprite => sprite.with_kind(:bubble))
  expect scene == expected
}

test "each example reads back as it was saved" (scene_id: SceneId) {
  scene = example(scene_id).scene
  expect scene.id == scene_id
  expect json.try_decode<Scene>(json.encode(scene)) == scene
}

test "a saved scene that breaks the console's rules is refused" {
  saved = json.encode(example(:space).scene)
  for (good, bad) in [(`"id":1,`, `"id":0,`), (`"x":109`, `"x":127`), (`"limit":3`, `"limit":0`)] {
    expect saved.contains(good) and json.try_decode<Scene>(saved.replace(good, bad)) is none
  }
}

test "a path reads back as it was saved, and is refused if it breaks the rules" {
  var scene = example(:space).scene
  scene.edit_sprite(0, sprite => sprite.with_trip(8).moved_to(:far, 500, 500))
  saved = json.encode(scene)
  good = `{"trip":8,"x":117,"y":70}`
  expect saved.contains(good) and json.try_decode<Scene>(saved) == scene
  for bad in [
    `{"trip":0,"x":117,"y":70}`,
    `{"trip":12,"x":117,"y":70}`,
    `{"trip":64,"x":117,"y":70}`,
    `{"trip":8,"x":118,"y":70}`,
    `{"trip":8,"x":117,"y":71}`,
    `{"trip":8,"x":-1,"y":70}`,
    `{"trip":8,"x":117,"y":-1}`,
    `{"trip":8,"x":117}`,
    `{"x":117,"y":70}`,
  ] {
    expect json.try_decode<Scene>(saved.replace(good, bad)) is none
  }
}

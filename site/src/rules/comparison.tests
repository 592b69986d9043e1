import ./examples { example }
import ./priority { Priority }

fn flipped_through_one_slot(sprites: [Sprite]) -> Film {
  Film(Scene { id: :space, sprites, limit: 1, priority: Priority { method: :flip } })
}

// With one slot, the middle coin loses its top half to the first, or its bottom half to the last.
const coins = [Sprite(0, :coin, 0, 4), Sprite(1, :coin, 20, 8), Sprite(2, :coin, 40, 13)]

test "a sprite can gain some rows and lose others between the same two frames" {
  changes = compare(flipped_through_one_slot(coins), 0, 1)
  expect changes.came_back.map(change => (change.sprite.id, change.rows)) == [(1, 4), (2, 3)]
  expect changes.vanished.map(change => (change.sprite.id, change.rows)) == [(0, 4), (1, 3)]
}

test "a row that's lost in both frames neither comes back nor vanishes" {
  level = [Sprite(0, :coin, 0, 4), Sprite(1, :coin, 20, 4), Sprite(2, :coin, 40, 4)]
  expect compare(flipped_through_one_slot(level), 0, 1) == Comparison {
    came_back: [Change { sprite: level[2], rows: 8 }],
    vanished: [Change { sprite: level[0], rows: 8 }],
  }
}

// The bat loses its third to sixth rows in frame 1, and its first two in frame 2.
test "a moving sprite's rows are counted from its own top" {
  var scene = example(:meadow).scene
  scene.edit_sprite(10, sprite => sprite.with_trip(16).moved_to(:far, 91, 61))
  expect compare(Film(scene), 0, 1) == Comparison {
    came_back: [Change { sprite: scene.sprites[10], rows: 4 }],
    vanished: [Change { sprite: scene.sprites[10], rows: 2 }],
  }
}

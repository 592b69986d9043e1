import ./backdrops

// With one slot, the middle coin loses its top half to the first, or its bottom half to the last.
const coins = [Sprite(0, :coin, 0, 4), Sprite(1, :coin, 20, 8), Sprite(2, :coin, 40, 13)]

test "a sprite can gain some rows and lose others between the same two frames" {
  before = Frame.draw(coins, 1, backdrops.space)
  after = Frame.draw(coins.reversed(), 1, backdrops.space)
  changes = compare(coins, before, after)
  expect changes.came_back.map(change => (change.sprite.id, change.rows)) == [(1, 4), (2, 3)]
  expect changes.vanished.map(change => (change.sprite.id, change.rows)) == [(0, 4), (1, 3)]
}

test "a row that's lost in both frames neither comes back nor vanishes" {
  level = [Sprite(0, :coin, 0, 4), Sprite(1, :coin, 20, 4), Sprite(2, :coin, 40, 4)]
  before = Frame.draw(level, 1, backdrops.space)
  after = Frame.draw(level.reversed(), 1, backdrops.space)
  expect compare(level, before, after) == Comparison {
    came_back: [Change { sprite: level[2], rows: 8 }],
    vanished: [Change { sprite: level[0], rows: 8 }],
  }
}

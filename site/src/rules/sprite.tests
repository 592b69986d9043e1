test "a sprite is on just the lines that it has rows for" {
  coin = Sprite(0, :coin, 30, 10)
  expect not coin.is_on(9) and coin.is_on(10) and coin.is_on(17) and not coin.is_on(18)
}

test "a sprite's pixels are read from its own corner" {
  coin = Sprite(0, :coin, 30, 10)
  expect coin.color_at(30, 10) is none
  expect coin.color_at(32, 10) == Color.orange
  expect coin.color_at(32, 12) == Color.white
  expect coin.color_at(37, 12) == Color.orange
  expect coin.color_at(38, 12) is none and coin.color_at(29, 12) is none
}

test "a sprite that's put beyond an edge stops at it" {
  expect Sprite(0, :coin, -5, 500) == Sprite { id: 0, kind: :coin, x: 0, y: 72 }
  expect Sprite(0, :coin, 500, -5) == Sprite { id: 0, kind: :coin, x: 120, y: 0 }
}

expect Sprite(2, :slime, 0, 0).name() == "Slime C"
expect Sprite(15, :bat, 0, 0).name() == "Bat P"

import ../model { model_swap }

test "a sprite is on just the lines that it has rows for" {
  coin = Sprite(0, :coin, 30, 10)
  expect not coin.is_on(9) and coin.is_on(10) and coin.is_on(17) and not coin.is_on(18)
}

test "a sprite's pixels are read from its own corner" {
  coin = Sprite(0, :coin, 30, 10)
  expect coin.color_at(30, 10) is none
  expect coin.color_at(32, 10) == Color.orange
  expect coin.color_at(32, 12) == Color.white
  expect coin.color_at(37, 12) == Color.orange
  expect coin.color_at(38, 12) is none and coin.color_at(29, 12) is none
}

test "a sprite that's put beyond an edge stops at it" {
  expect Sprite(0, :coin, -5, 500) == Sprite { id: 0, kind: :coin, x: 0, y: 72 }
  expect Sprite(0, :coin, 500, -5) == Sprite { id: 0, kind: :coin, x: 120, y: 0 }
}

expect Sprite(2, :slime, 0, 0).name() == "Slime C"
expect Sprite(15, :bat, 0, 0).name() == "Bat P"

fn places(sprite: Sprite, count: Int) -> List<(Int, Int)> {
  List.filled_by(count, frame => (sprite.in_frame(frame).x, sprite.in_frame(frame).y))
}

const bat = Sprite(10, :bat, 104, 22).with_trip(16).moved_to(:far, 91, 61)

test "a new path goes 16 pixels up and back, or down if there's no room" {
  knight = Sprite(0, :knight, 10, 52).with_trip(8)
  expect places(knight, 10).map(place => place.1) == [52, 48, 44, 40, 36, 40, 44, 48, 52, 48]
  for (y, far) in [(14, 30), (15, 31), (16, 0)] {
    expect Sprite(0, :alien, 7, y).with_trip(8).path == SpritePath { trip: 8, x: 7, y: far }
  }
}

test "a place between two pixels is rounded towards home, on the way out and back" {
  out: List<(Int, Int)> = [
    (104, 22), (103, 26), (101, 31), (100, 36), (98, 41), (96, 46), (95, 51), (93, 56), (91, 61),
  ]
  expect places(bat, 17) == out + out[..8].reversed()
}

test "another trip keeps both ends, and Still forgets the far one" {
  expect bat.with_trip(32) == Sprite { ..bat, path: SpritePath { trip: 32, x: 91, y: 61 } }
  expect bat.with_trip(none) == Sprite(10, :bat, 104, 22)
  expect bat.with_trip(none).with_trip(8).path == SpritePath { trip: 8, x: 104, y: 6 }
}

test "a path that's shifted stops in each direction when either end meets an edge" {
  for (x, y, home, far) in [
    (500, 500, (114, 33), (101, 72)),
    (-500, -500, (13, 0), (0, 39)),
    (50, 500, (50, 33), (37, 72)),
  ] {
    moved = places(bat.moved_to(:home, x, y), 9)
    expect moved[0] == home and moved[8] == far
  }
}

test "a far end stops at the edges, and can be at home" {
  expect bat.moved_to(:far, 500, -5).path == SpritePath { trip: 16, x: 114, y: 0 }
  expect bat.moved_to(:far, -5, 500).path == SpritePath { trip: 16, x: 0, y: 72 }
  expect places(bat.moved_to(:far, 104, 22), 16) == List.filled(16, (104, 22))
}

test "each end has its own place, and a sprite that's still has no far end to move" {
  expect bat.place_of(:home) == (104, 22) and bat.place_of(:far) == (91, 61)
  still = bat.with_trip(none)
  expect still.place_of(:far) == (104, 22) and still.moved_to(:far, 5, 5) == still
}

test "a new picture has the old one's bottom left corner, at both ends" {
  expect Sprite(0, :knight, 10, 52).with_kind(:coin) == Sprite(0, :coin, 10, 58)
  expect Sprite(0, :coin, 0, 72).with_kind(:bubble) == Sprite(0, :bubble, 0, 64)
  expect bat.with_kind(:ghost) == Sprite(10, :ghost, 104, 16).with_trip(16).moved_to(:far, 91, 55)
}

test "an end where a new picture doesn't fit moves in just far enough, and the other stays" {
  for (x, y, new_x, new_y) in [
    (111, 9, 111, 1), (113, 9, 112, 1), (111, 7, 111, 0), (120, 0, 112, 0),
  ] {
    expect Sprite(0, :coin, x, y).with_trip(8).moved_to(:far, 30, 40).with_kind(:bubble)
      == Sprite(0, :bubble, new_x, new_y).with_trip(8).moved_to(:far, 30, 32)
    expect Sprite(0, :coin, 30, 40).with_trip(8).moved_to(:far, x, y).with_kind(:bubble)
      == Sprite(0, :bubble, 30, 32).with_trip(8).moved_to(:far, new_x, new_y)
  }
}

test "a path from corner to corner still has room for a bigger picture" {
  coin = Sprite(0, :coin, 0, 72).with_trip(32).moved_to(:far, 120, 0)
  expect coin.with_kind(:bubble) == Sprite(0, :bubble, 0, 64).with_trip(32).moved_to(:far, 112, 0)
}

test "each swap matches the model's, in the middle, at the edges and near them" {
  places = [0, 60, 112, 115, 127].flat_map(x => [0, 3, 9, 79].map(y => (x, y)))
  for from in Kind.all {
    for at, (x, y) in places {
      (far_x, far_y) = places[(at * 7 + Int(from)) % places.size]
      still = Sprite(3, from, x, y)
      for sprite in [still, still.with_trip(16).moved_to(:far, far_x, far_y)] {
        expect Kind.all.all(kind => sprite.with_kind(kind) == model_swap(sprite, kind))
      }
    }
  }
}

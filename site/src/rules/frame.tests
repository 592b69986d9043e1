import ./cast { Kind }

const plain: ScreenPixels = List.filled(screen_height, List.filled(screen_width, Color.navy))

test "a sprite loses just the rows that it shares with too many others" {
  order = [Sprite(0, :coin, 0, 10), Sprite(1, :coin, 20, 13), Sprite(2, :slime, 40, 12)]
  frame = Frame.draw(order, 2, plain)
  expect frame.lost_lines(order[0]) == [] and frame.lost_lines(order[1]) == []
  expect frame.lost_lines(order[2]) == [13, 14, 15, 16, 17] and frame.lost_rows() == 5
  expect frame.pixels[12][45] == :pine and frame.pixels[13][45] == :navy
  expect frame.pixels[18][45] == :lime
}

test "a row that has a slot isn't lost, even if another sprite covers it" {
  frame = Frame.draw([Sprite(0, :coin, 5, 5), Sprite(1, :coin, 5, 5)], 2, plain)
  expect frame.lost_rows() == 0
}

test "with no sprites, the picture is the backdrop" {
  frame = Frame.draw([], 1, plain)
  expect frame.pixels == plain and frame.lost_rows() == 0
}

test "pointing picks what can be seen, and a hidden sprite if it's preferred" {
  order = [Sprite(0, :bubble, 0, 0), Sprite(1, :coin, 4, 4), Sprite(2, :coin, 4, 4)]
  frame = Frame.draw(order, 3, plain)
  expect frame.sprite_at(7, 7, none)?.id == 1 and frame.sprite_at(7, 7, 0)?.id == 1
  expect frame.sprite_at(7, 7, 2)?.id == 2
  expect frame.sprite_at(2, 8, none)?.id == 0 and frame.sprite_at(16, 8, 0) is none
}

// These keep the sprites close together, so that they overlap and compete.
type Near = Int where 0 <= it < 24
type Crowd = List<(Kind, Near, Near)> where it.size <= 10

// The model paints whole sprites from the back to the front, as an artist would, and leaves out a
// row if enough earlier sprites have one beside it.
test "a frame agrees with a painter" (crowd: Crowd, limit: Limit, is_at_far_corner: Bool) {
  (left, top) = if is_at_far_corner { (100, 56) } else { (0, 0) }
  var order = List<Sprite>()
  for id, (kind, x, y) in crowd { order.push(Sprite(id, kind, left + x, top + y)) }
  frame = Frame.draw(order, limit, plain)

  var canvas: List<List<Color>> = copy plain, total = 0
  for rank, sprite in reverse order {
    var lost = List<Int>()
    for down, row in sprite.kind.art().rows {
      line = sprite.y + down
      rivals = order[..rank].count(other => 0 <= line - other.y < other.kind.art().rows.size)
      if rivals >= limit {
        lost.push(line)
        continue
      }

      for across, pixel in row {
        if pixel is some(color) { canvas[line][sprite.x + across] = color }
      }
    }

    expect frame.lost_lines(sprite) == lost
    total += lost.size
  }

  expect frame.pixels == canvas and frame.lost_rows() == total
}

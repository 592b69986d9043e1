fn coins(count: Int) -> List<Sprite> { List.filled_by(count, id => Sprite(id, :coin, 0, 0)) }

// The ids in each frame of the cycle, such as "012 120 201".
fn cycle_of(priority: Priority, count: Int) -> Text {
  orders = List.filled_by(priority.cycle(count), frame => priority.order(coins(count), frame))
  orders.map(order => order.map(sprite => "{sprite.id}").join("")).join(" ")
}

expect cycle_of(Priority {}, 3) == "012"
expect cycle_of(Priority { method: :rotate }, 3) == "012 120 201"
expect cycle_of(Priority { method: :rotate, stride: 2 }, 4) == "0123 2301"
expect cycle_of(Priority { method: :rotate, stride: 2 }, 5) == "01234 23401 40123 12340 34012"
expect cycle_of(Priority { method: :rotate, stride: 3 }, 3) == "012"
expect cycle_of(Priority { method: :rotate, pinned: 1 }, 4) == "0123 0231 0312"
expect cycle_of(Priority { method: :flip }, 4) == "0123 3210"
expect cycle_of(Priority { method: :flip, pinned: 2 }, 5) == "01234 01432"
expect cycle_of(Priority { method: :flip, pinned: 9 }, 2) == "01"
expect cycle_of(Priority { method: :rotate }, 0) == ""

test "a cycle has each order once, and then repeats" (priority: Priority, count: Pinned) {
  sprites = coins(count)
  cycle = priority.cycle(count)
  for frame in 0..cycle {
    expect priority.order(sprites, frame + cycle) == priority.order(sprites, frame)
    expect frame == 0 or priority.order(sprites, frame) != sprites
  }
}

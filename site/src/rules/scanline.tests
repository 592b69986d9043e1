const coin = Sprite(0, :coin, 10, 10)
const bat = Sprite(1, :bat, 40, 50)
const slime = Sprite(2, :slime, 60, 8)
const ghost = Sprite(3, :ghost, 90, 12)

test "slots go to the first sprites that are on the line" {
  found = search([coin, bat, slime, ghost], 12, 2)
  expect found.slots == [coin, slime]
  expect found.verdicts == [:slot(0), :elsewhere, :slot(1), :dropped]
}

test "a sprite that's dropped on one line gets the slot that's free on another" {
  found = search([coin, bat, slime, ghost], 18, 2)
  expect found.verdicts == [:elsewhere, :elsewhere, :elsewhere, :slot(0)]
}

expect search([], 0, 1) == Search { verdicts: [], slots: [] }

test "the first slot wins where both have a color, and the second shows through its holes" {
  slots = [Sprite(0, :bubble, 10, 5), coin]
  expect winner(slots, 10, 12) == 0 and color_of(slots, 10, 12, :navy) == :cyan
  expect winner(slots, 12, 12) == 1 and color_of(slots, 12, 12, :navy) == :white
  expect winner(slots, 20, 12) is none and color_of(slots, 20, 12, :navy) == :navy
}

test "a black pixel isn't a transparent one" {
  expect color_of([bat, Sprite(0, :coin, 40, 48)], 40, 50, :navy) == :black
}

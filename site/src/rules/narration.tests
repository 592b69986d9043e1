import ./backdrops
import ./beam { Stage }

// On line 8 the bubble has a color only at 0 and 15, and each coin is solid from its left edge.
fn said_at(stage: Stage) -> Text {
  order = [
    Sprite(0, :bubble, 0, 0), Sprite(1, :bat, 0, 40), Sprite(2, :coin, 4, 4),
    Sprite(3, :coin, 6, 4), Sprite(4, :coin, 30, 4),
  ]
  narrate(Frame.draw(order, 3, backdrops.space), Beam { frame: 0, line: 8, stage })
}

expect said_at(:searching(0)) == "Line 8 begins with 3 empty slots."
expect said_at(:searching(2)) == "Bat B isn't on line 8, so the search moves on."
expect said_at(:searching(3)) == "Coin C is on line 8, and takes slot 2 of 3."
expect said_at(:searching(5)) == "Coin E is on line 8, but there's no slot left. It loses this row."
expect said_at(:drawing(0)) == "Pixel 0: Bubble A wins from slot 1."
expect said_at(:drawing(1)) == "Pixel 1: Bubble A is transparent here, so the background shows."

expect said_at(:drawing(7))
  == "Pixel 7: Bubble A is transparent here, so Coin C wins from slot 2, and covers Coin D."

expect said_at(:drawing(20)) == "Pixel 20: no slot has anything here, so the background shows."

expect said_at(:drawing(30))
  == "Pixel 30: Coin E belongs here, but it has no slot, so the background shows."

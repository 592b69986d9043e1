import ../model { ModelFrame, drawing_at }
import ./backdrops
import ./beam { Stage }
import ./cast { Kind }
import ./console { Limit }
import ./priority { Priority }
import ./scene { Scene }

// On line 8 the bubble has a color only at 0 and 15, and each coin is solid from its left edge.
fn said_at(stage: Stage) -> Text {
  order = [
    Sprite(0, :bubble, 0, 0), Sprite(1, :bat, 0, 40), Sprite(2, :coin, 4, 4),
    Sprite(3, :coin, 6, 4), Sprite(4, :coin, 30, 4),
  ]
  narrate(Frame.draw(order, 3, backdrops.space), Beam { frame: 0, line: 8, stage })
}

expect said_at(:searching(0)) == "Line 8 begins with 3 empty slots."
expect said_at(:searching(2)) == "Bat B isn't on line 8, so the search moves on."
expect said_at(:searching(3)) == "Coin C is on line 8, and takes slot 2 of 3."
expect said_at(:searching(5)) == "Coin E is on line 8, but there's no slot left. It loses this row."
expect said_at(:drawing(0)) == "Pixel 0: Bubble A wins from slot 1."
expect said_at(:drawing(1)) == "Pixel 1: Bubble A is transparent here, so the background shows."

expect said_at(:drawing(7))
  == "Pixel 7: Bubble A is transparent here, so Coin C wins from slot 2, and covers Coin D."

expect said_at(:drawing(20)) == "Pixel 20: no slot has anything here, so the background shows."

expect said_at(:drawing(30))
  == "Pixel 30: Coin E belongs here, but it has no slot, so the background shows."

// These keep the sprites in a pile, so that several meet at most pixels.
type Near = Int where 0 <= it < 10
type Pile = List<(Kind, Near, Near)> where it.size <= 8

test "each pixel's narration names the sprites that the model says took part" (
  pile: Pile,
  limit: Limit,
  line: Near,
) {
  var order = List<Sprite>()
  for id, (kind, x, y) in pile { order.push(Sprite(id, kind, x, y)) }

  scene = Scene { id: :space, sprites: order, limit, priority: Priority {} }
  frame = Frame.draw(order, limit, backdrops.space)
  model = ModelFrame { scene, order }
  for x in 0..26 {
    said = narrate(frame, Beam { frame: 0, line, stage: :drawing(x) })
    expect said == "Pixel {x}: {model_narration(model, x, line)}."
  }
}

fn model_narration(model: ModelFrame, x: Int, line: Int) -> Text {
  var clear = List<Sprite>(), solid = List<Sprite>()
  for sprite in model.kept(line) {
    if drawing_at(sprite, x, line) is not none {
      solid.push(sprite)
    } else if solid.is_empty() and 0 <= x - sprite.x < sprite.kind.art().width {
      clear.push(sprite)
    }
  }

  reason = match clear.size {
    0 => ""
    1 => "{names(clear)} is transparent here, so "
    else => "{names(clear)} are transparent here, so "
  }

  if solid.first() is some(front) {
    slot = model.kept(line).find(front) else panic("it came from a slot")
    covers = if solid.size > 1 { ", and covers {names(solid[1..])}" } else { "" }
    return "{reason}{front.name()} wins from slot {slot + 1}{covers}"
  }

  missing = model.dropped(line).first_where(sprite => drawing_at(sprite, x, line) is not none)
  if missing is some(sprite) {
    return "{sprite.name()} belongs here, but it has no slot, so the background shows"
  }

  "{if clear.is_empty() { "no slot has anything here, so " } else { reason }}the background shows"
}

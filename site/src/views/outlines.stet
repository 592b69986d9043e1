// A chalk outline of each row that a frame left out.
import ../rules/frame { Frame }
import ../rules/sprite { Sprite }

pub view Outlines(frame: Frame) {
  for sprite in frame.order {
    lost = frame.lost_lines(sprite)
    if not lost.is_empty() {
      pixels = missing_pixels(sprite, lost)
      <g class="outlined-rows" data-sprite={sprite.id}>
        <path class="inside" d={area(pixels)}/>
        <path class="edge" d={outline(pixels)}/>
      </g>
    }
  }
}

fn missing_pixels(sprite: Sprite, lost_lines: [Int]) -> Set<(Int, Int)> {
  var pixels = Set<(Int, Int)>()
  for line in lost_lines {
    for x in sprite.x..sprite.x + sprite.width() {
      if sprite.color_at(x, line) is not none { pixels.add((x, line)) }
    }
  }

  pixels
}

fn area(pixels: Set<(Int, Int)>) -> Text {
  var path = ""
  for (x, y) in pixels { path.add("M{x} {y}h1v1h-1z") }

  path
}

fn outline(pixels: Set<(Int, Int)>) -> Text {
  var path = ""
  for (x, y) in pixels {
    if not pixels.has((x, y - 1)) { path.add("M{x} {y}h1") }
    if not pixels.has((x, y + 1)) { path.add("M{x} {y + 1}h1") }
    if not pixels.has((x - 1, y)) { path.add("M{x} {y}v1") }
    if not pixels.has((x + 1, y)) { path.add("M{x + 1} {y}v1") }
  }

  path
}

expect outline(Set.of([(0, 0), (1, 0)])) == "M0 0h1M0 1h1M0 0v1M1 0h1M1 1h1M2 0v1"

import ../rules/art { Art, max_art_size }
import ../rules/cast { Kind }
import ../rules/console { Color }

// A sprite's picture by itself, in the middle of a square.
pub view Portrait(kind: Kind) {
  live left = (kind.art().width - max_art_size) / 2
  live top = (kind.art().rows.size - max_art_size) / 2

  <svg class="portrait" viewBox="{@left} {@top} {max_art_size} {max_art_size}" aria-hidden="true">
    for color, path in paths(kind.art()) key color {
      <path fill="rgb({color.r} {color.g} {color.b})" d={path}/>
    }
  </svg>
}

fn paths(art: Art) -> Map<Color, Text> {
  var by_color = Map<Color, Text>()
  for y, row in art.rows {
    for x, pixel in row {
      if pixel is some(color) { by_color.get_or_insert(color, "").add("M{x} {y}h1v1h-1z") }
    }
  }

  by_color
}

expect paths(Art.parse("rr\n.w")).values() == ["M0 0h1v1h-1zM1 0h1v1h-1z", "M1 1h1v1h-1z"]

// Turns frames into the bytes that a canvas shows.
import ./console { screen_height, screen_width }
import ./frame { Frame }

// Whether a canvas's bytes show this red, green and blue at a pixel, with nothing showing through.
spec fn shows(bytes: [u8], x: Int, line: Int, red: Int, green: Int, blue: Int) -> Bool {
  at = 4 * (line * screen_width + x)
  0 <= at
    and at + 3 < bytes.size
    and bytes[at] == red
    and bytes[at + 1] == green
    and bytes[at + 2] == blue
    and bytes[at + 3] == 255
}

spec fn shows_average(bytes: [u8], x: Int, line: Int, frames: [Frame]) -> Bool {
  require frames.size > 0, 0 <= x < screen_width, 0 <= line < screen_height

  shows(
    bytes,
    x,
    line,
    frames.sum(frame => Int(frame.pixels[line][x].r)) / frames.size,
    frames.sum(frame => Int(frame.pixels[line][x].g)) / frames.size,
    frames.sum(frame => Int(frame.pixels[line][x].b)) / frames.size,
  )
}

// The average of the frames, as red, green, blue and opacity for each pixel. That's roughly what an
// eye makes of them at full speed.
pub fn blend(frames: [Frame]) -> List<u8> {
  require frames.size > 0
  claim result.size == 4 * screen_width * screen_height
  claim every line in 0..screen_height {
    every x in 0..screen_width { shows_average(result, x, line, frames) }
  }

  // A single frame comes out as its own picture.
  claim if frames.size == 1 {
    every line, row in frames[0].pixels {
      every x, color in row { shows(result, x, line, color.r, color.g, color.b) }
    }
  }

  var bytes = List.filled(4 * screen_width * screen_height, u8(255))
  for line in 0..screen_height {
    invariant is_blended_before(bytes, 0, line, frames)

    for x in 0..screen_width {
      invariant is_blended_before(bytes, x, line, frames)

      var red = 0, green = 0, blue = 0
      for added, frame in frames {
        invariant red == frames[..added].sum(each => Int(each.pixels[line][x].r))
        invariant green == frames[..added].sum(each => Int(each.pixels[line][x].g))
        invariant blue == frames[..added].sum(each => Int(each.pixels[line][x].b))

        color = frame.pixels[line][x]
        red += color.r
        green += color.g
        blue += color.b
      }

      at = 4 * (line * screen_width + x)
      bytes[at] = u8(red / frames.size)
      bytes[at + 1] = u8(green / frames.size)
      bytes[at + 2] = u8(blue / frames.size)
    }
  }

  bytes
}

// The pixels that come before (end_x, end_line) are finished, and every pixel is opaque.
spec fn is_blended_before(bytes: [u8], end_x: Int, end_line: Int, frames: [Frame]) -> Bool {
  require frames.size > 0

  bytes.size == 4 * screen_width * screen_height and every line in 0..screen_height {
    every x in 0..screen_width {
      if line < end_line or (line == end_line and x < end_x) {
        shows_average(bytes, x, line, frames)
      } else {
        bytes[4 * (line * screen_width + x) + 3] == 255
      }
    }
  }
}

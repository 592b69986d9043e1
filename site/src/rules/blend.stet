// Turns frames into the bytes that a canvas shows.
import ./console { screen_height, screen_width }
import ./frame { Frame }

// The average of the frames, as red, green, blue and opacity for each pixel. That's roughly what an
// eye makes of them at full speed, and a single frame comes out as itself.
pub fn blend(frames: [Frame]) -> List<u8> {
  require frames.size > 0

  var bytes = List.filled(4 * screen_width * screen_height, u8(255))
  for line in 0..screen_height {
    for x in 0..screen_width {
      var red = 0, green = 0, blue = 0
      for frame in frames {
        color = frame.picture[line][x]
        red += color.r
        green += color.g
        blue += color.b
      }

      at = 4 * (line * screen_width + x)
      bytes[at] = u8(red / frames.size)
      bytes[at + 1] = u8(green / frames.size)
      bytes[at + 2] = u8(blue / frames.size)
    }
  }

  bytes
}

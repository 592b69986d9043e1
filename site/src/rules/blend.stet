// Turns frames into the bytes that a canvas shows.
import ./console { screen_height, screen_width }
import ./frame { Frame }

// The average of the frames, as red, green, blue and opacity for each pixel. That's roughly what an
// eye makes of them at full speed, and a single frame comes out as itself.
pub fn blend(frames: [Frame]) -> List<u8> {
  require frames.size > 0

  var bytes = List<u8>()
  for line in 0..screen_height {
    for x in 0..screen_width {
      var red = 0, green = 0, blue = 0
      for frame in frames {
        color = frame.picture[line][x]
        red += color.r
        green += color.g
        blue += color.b
      }

      bytes.push(u8(red / frames.size))
      bytes.push(u8(green / frames.size))
      bytes.push(u8(blue / frames.size))
      bytes.push(255)
    }
  }

  bytes
}

import browser
import ../rules/blend { blend }
import ../rules/console { screen_height, screen_width }
import ../rules/frame { Frame }

// Shows one frame, or several that are blended together.
pub view Bitmap(frames: List<Frame>, label: Str) {
  var pen: CanvasRenderingContext2D? = none

  task paint {
    restart on frames, @pen

    if @pen is some(pen) {
      pen.put_image_data(
        ImageData(Uint8ClampedArray(blend(frames)), screen_width, screen_height),
        0,
        0,
      )
    }
  }

  <canvas
    class="bitmap"
    width={screen_width}
    height={screen_height}
    role="img"
    aria-label={label}
    on.mount={@pen = element.get_context("2d")}
  ></canvas>
}

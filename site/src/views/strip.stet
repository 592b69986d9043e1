import ../rules/console { Color }

// A magnified row of pixels. A checkerboard shows through the ones that are none.
pub view Strip(pixels: List<Color?>, ...svg) {
  <svg
    class="strip"
    viewBox="0 0 {pixels.size} 1"
    aria-hidden="true"
    style.--pixels={pixels.size}
    ...
  >
    for x, pixel in pixels key x {
      if pixel is some(color) {
        <rect x={x} width="1" height="1" fill="rgb({color.r} {color.g} {color.b})"/>
      }
    }
  </svg>
}

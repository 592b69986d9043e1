import test_tabs { BrowserTab, css }

// Moves the pointer to the middle of one of the console's pixels.
pub fn point_at_pixel(tab: BrowserTab, x: Int, line: Int) {
  (left, top) = place_of(tab, x, line)
  tab.point_at(css("#handles"), left, top)
}

pub fn click_pixel(tab: BrowserTab, x: Int, line: Int) {
  point_at_pixel(tab, x, line)
  tab.pointer_down()
  tab.pointer_up()
}

pub fn place_of(tab: BrowserTab, x: Int, line: Int) -> (F64, F64) {
  scale = tab.bounding_box(css("#handles")).width / 128.0
  ((F64(x) + 0.5) * scale, (F64(line) + 0.5) * scale)
}

// The red, green and blue of one of the console's pixels.
pub fn pixel(tab: BrowserTab, x: Int, line: Int) -> (Int, Int, Int) {
  (left, top) = place_of(tab, x, line)
  color = tab.color_at(css(".glass canvas"), left, top)
  (color.r, color.g, color.b)
}

pub fn lost_rows(tab: BrowserTab) -> Int {
  (count, _) = tab.texts(css(".lost-rows"))[0].cut(' ')
  count.to_int() else panic("the count of lost rows isn't a number")
}

pub fn readings(tab: BrowserTab) -> List<Text> { tab.texts(css(".reading")) }

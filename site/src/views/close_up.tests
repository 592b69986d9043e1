import test_tabs { BrowserTab, css, open_tab }
import ../helpers { click_pixel }

with test_tabs

// The color in the middle column of a layer, which is where the beam is.
fn color_in(tab: BrowserTab, layer: Str) -> Text? {
  tab.attribute(css("{layer} rect[x='6']"), "fill")
}

test "the winner changes where the front sprite turns transparent" {
  tab = open_tab("/")

  // Line 58 has the knight's sword at pixel 20, and nothing of the knight at 21.
  expect tab.texts(css(".winner")) == ["Slime B"]
  expect color_in(tab, ".winner") == "rgb(155 224 90)"
    and color_in(tab, ".result") == "rgb(155 224 90)"
  tab.click("Previous step")
  expect tab.texts(css(".winner")) == ["Knight A"]
  expect color_in(tab, ".result") == "rgb(247 243 232)"
  expect tab.is_visible("Pixel 20: Knight A wins from slot 1, and covers Slime B.")
  expect tab.count(css(".result rect")) == 7

  // The cursor stands over the pixel that was drawn last.
  last = tab.bounding_box(css(".result rect[x='6']"))
  expect (tab.bounding_box(css(".cursor")).x - last.x).abs() < 1.0
}

test "the background wins where a dropped sprite would have been" {
  tab = open_tab("/")
  click_pixel(tab, 110, 60)
  expect tab.texts(css(".winner")) == ["Background"]
  expect color_in(tab, ".result") == "rgb(59 50 112)"
  expect color_in(tab, ".winner") == "rgb(59 50 112)"
}

test "nothing wins until the search is over, and the close-up stops at the screen's edge" {
  tab = open_tab("/")
  tab.type("Step of this line", "11")
  expect tab.count(css(".winner")) == 0 and tab.count(css(".result rect")) == 0
  tab.type("Step of this line", "139")
  expect tab.count(css(".result rect")) == 13
  last = tab.bounding_box(css(".result rect[x='12']"))
  expect (tab.bounding_box(css(".cursor")).x - last.x).abs() < 1.0
}

test "in a later frame the layers and the picture's row are that frame's" {
  tab = open_tab("/")
  tab.click("Invaders")
  tab.click("Next step")
  expect tab.texts(css(".winner")) == ["Alien C"] and color_in(tab, ".result") == "rgb(155 224 90)"
  tab.click("Next frame")
  expect tab.texts(css(".layer-name"))
    == ["Alien G", "Alien F", "Alien E", "Background", "On screen"]
  expect tab.texts(css(".winner")) == ["Background"] and color_in(tab, ".result") == "rgb(20 12 36)"
}

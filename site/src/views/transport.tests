import test_tabs { css, open_tab }

with test_tabs

test "the narration is of the frame that the beam is in" {
  tab = open_tab("/")
  tab.click("Invaders")
  expect tab.texts(css(".narration")) == ["Pixel 44: Alien C wins from slot 3."]
  tab.click("Next frame")
  expect tab.texts(css(".narration"))
    == ["Pixel 44: Alien C belongs here, but it has no slot, so the background shows."]
  tab.type("Step of this line", "2")
  expect tab.texts(css(".narration")) == ["Alien G is on line 19, and takes slot 1 of 3."]
}

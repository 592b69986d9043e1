import test_tabs { BrowserTab, css, role, wait }
import ../helpers { lost_rows, open_scene, readings, with_trip }

with test_tabs

fn expect_page(tab: BrowserTab, first: Int, last: Int) {
  count = last - first + 1
  expect tab.texts(css(".thumbnails button")) == List.filled_by(count, at => "{first + at}")
  expect tab.count(css("tbody tr:first-child .frame")) == count
  expect tab.count(css("tbody tr:first-child .frame:first-child[title^='Frame {first}:']")) == 1
}

test "the thumbnails and the bars follow the present frame, sixteen at a time" {
  tab = open_scene(with_trip(:cave, 0, 16))
  expect_page(tab, 1, 16)
  tab.click("Go to frame 3")
  for _ in 0..3 { tab.click("Previous frame") }

  expect readings(tab)[2] == "Frame 144 of 144" and lost_rows(tab) == 33
  expect_page(tab, 129, 144)
  expect tab.texts(css(".thumbnails [aria-pressed=true]")) == ["144"]
  expect tab.count(css("tbody .present[title^='Frame 144:']")) == 10
  tab.click("Play frames")
  wait(700ms)
  expect_page(tab, 1, 16)
}

test "either panel can reach any frames, and the last page has what's left" {
  of = each("thumbnails", "bars")
  tab = open_scene(with_trip(:cave, 0, 8))
  tab.click("Later {of}")
  expect_page(tab, 17, 32)
  expect readings(tab)[2] == "Frame 17 of 72"
  tab.type("Frames in the {of}", "Frames 65–72")
  expect_page(tab, 65, 72)
  expect tab.is_visible(role(:img, "Knight A loses 0, 0, 0, 0, 0, 0, 0, 0 in frames 65 to 72"))
  tab.click("Later {of}")
  expect_page(tab, 1, 16)
  tab.click("Earlier {of}")
  expect_page(tab, 65, 72)
}

test "a cycle of sixteen frames is shown whole" {
  tab = open_scene(with_trip(:meadow, 0, 16))
  expect_page(tab, 1, 16)
  expect tab.count(css(".pager")) == 0
  tab.click("Rotate")
  expect tab.count(css(".pager")) == 2
}

import test_tabs { css, open_tab }

with test_tabs

test "more slots lose fewer rows" {
  tab = open_tab("/")
  tab.click("Invaders")
  expect tab.texts(css(".lost-rows")) == ["40 rows lost in this frame"]
  tab.click("6 slots")
  expect tab.texts(css(".lost-rows")) == ["10 rows lost in this frame"]
  tab.click("7 slots")
  expect tab.texts(css(".lost-rows")) == ["0 rows lost in this frame"]
}

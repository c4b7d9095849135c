import test_tabs { css, wait, becomes_true }
import ../helpers { gap_under, numbers_in, open_page, point, spot_of }

with test_tabs

test "a sleeper who is pushed halfway lies still, and one who is held to the floor turns over" {
  tab = open_page()
  (x, y) = spot_of(tab, "gus")
  point(tab, x, y)
  tab.pointer_down()
  point(tab, x, y + 100.0)
  wait(4s)
  expect 5.0 < gap_under(tab, "gus") < 40.0 and tab.count(css(".sore-spot, #grumble")) == 0
  expect numbers_in(tab, "#gus .head", "transform") == [-13.0]

  point(tab, x, 690.0)
  wait(1s)
  expect tab.count(css(".sore-spot")) == 1 and tab.count(css("#grumble")) == 0
  wait(2500ms)
  expect tab.texts(css("#grumble")) == ["Oof."]
  expect numbers_in(tab, "#gus .head", "transform") == [13.0]
}

import test_tabs { css, wait }
import ../helpers { gap_under, numbers_in, open_page, point, spot_of }

with test_tabs

test "a sleeper who is pushed halfway lies still, and one who is held to the floor turns over" {
  tab = open_page()
  (x, y) = spot_of(tab, "gus")
  point(tab, x, y)
  tab.pointer_down()
  point(tab, x, y + 100.0)
  wait(4s)
  expect 5.0 < gap_under(tab, "gus") < 40.0 and tab.count(css(".sore-spot, #grumble")) == 0
  expect numbers_in(tab, "#gus .head", "transform") == [-13.0]

  point(tab, x, 690.0)
  wait(1s)
  expect tab.count(css(".sore-spot")) == 1 and tab.count(css("#grumble")) == 0
  expect numbers_in(tab, ".sore-spot", "transform")[..2] == [spot_of(tab, "gus").0, 640.0]
  expect 0.0 <= gap_under(tab, "gus") <= 1.0
  wait(2500ms)
  expect tab.texts(css("#grumble")) == ["Oof."]
  expect numbers_in(tab, "#gus .head", "transform") == [13.0]
}

test "a sleeper who has turned over stays turned, until they get out of bed" {
  set_time_limit(120s)
  tab = open_page()
  (x, y) = spot_of(tab, "gus")
  point(tab, x, y)
  tab.pointer_down()
  point(tab, x, 690.0)
  wait(3500ms)
  tab.pointer_up()
  always(
    () => numbers_in(tab, "#gus .head", "transform") == [13.0],
    () => {
      tab.focus(css("#gus"))
      tab.key_down("up")
      for _ in 0..20 { tab.key_repeat("up") }
      wait(1s)
      expect gap_under(tab, "gus") > 200.0
      tab.key_up("up")
      for button in ["Pip", "Mabel", "Pump", "Hurry"] { tab.click(button) }
      for tool in ["Pin", "Patch", "Hand"] {
        tab.click(tool)
        tab.press_in("Chamber", "space")
        wait(400ms)
      }
    },
  )

  for _ in 0..2 { tab.click("Gus") }
  expect numbers_in(tab, "#gus .head", "transform") == [-13.0] and gap_under(tab, "gus") > 250.0
}

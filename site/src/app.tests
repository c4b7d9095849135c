import test_tabs { css, wait }
import ./helpers {
  chamber_height, click_chamber, click_here, diary_lines, figure, gap_under, open_page, point,
  point_at_chamber, spot_of,
}

with test_tabs

test "the mattress has twelve chambers" {
  tab = open_page()
  expect tab.count(css("#scene .face")) == 12
}

test "a press sends air away on both sides, and it comes back afterward" {
  tab = open_page()

  // Gus would roll into the dent, and keep it from filling.
  tab.click("Gus")
  wait(2s)
  far_end = chamber_height(tab, 12)
  point_at_chamber(tab, 6)
  tab.pointer_down()
  wait(400ms)
  expect tab.count(css("#opening-3 .leftward, #opening-7 .rightward")) == 2
  wait(2s)
  expect chamber_height(tab, 6) < 50.0
  expect chamber_height(tab, 12) > far_end + 10.0

  tab.pointer_up()
  wait(400ms)
  expect tab.count(css("#opening-3 .rightward, #opening-7 .leftward")) == 2
  wait(3s)
  expect chamber_height(tab, 6) > 150.0
  expect tab.count(css("#fist")) == 0
}

test "on an empty, full bed, the chamber under the hand goes lowest, by pointer or by keys" {
  set_time_limit(120s)
  (pressed, is_keyboard) = (each(1, 12), each(false, true))
  tab = open_page()
  for button in ["Gus", "Mabel", "Restart", "Patch"] { tab.click(button) }
  click_chamber(tab, 7)
  tab.click("Hand")
  if is_keyboard {
    tab.press_in("Chamber", if pressed == 1 { "home" } else { "end" })
    tab.key_down("space")
  } else {
    point_at_chamber(tab, pressed)
    tab.pointer_down()
  }

  wait(2s)
  heights = List.filled_by(12, index => chamber_height(tab, index + 1))
  expect heights.count(height => height <= chamber_height(tab, pressed)) == 1
}

test "the dent follows the pointer" {
  tab = open_page()
  point_at_chamber(tab, 6)
  tab.pointer_down()
  point_at_chamber(tab, 11)
  wait(3s)
  expect chamber_height(tab, 11) < 50.0 and chamber_height(tab, 6) > 130.0
}

test "a second finger can't end a press, but an interruption does" {
  tab = open_page()
  tab.finger_down(css("#scene"), 565.0, 620.0)
  tab.finger_down(css("#scene"), 900.0, 620.0, finger: 2)
  tab.finger_up(finger: 2)
  wait(2s)
  expect tab.count(css("#fist")) == 1 and chamber_height(tab, 6) < 50.0
  tab.cancel_touch()
  wait(1s)
  expect tab.count(css("#fist")) == 0
}

test "even the quickest click makes a dent" {
  tab = open_page()
  click_chamber(tab, 6)
  wait(400ms)
  expect chamber_height(tab, 6) < 100.0
}

test "a press ends when the person goes to another tab" {
  tab = open_page()
  point_at_chamber(tab, 6)
  tab.pointer_down()
  wait(1s)
  expect tab.count(css("#fist")) == 1
  tab.hide()
  tab.show()
  wait(1s)
  expect tab.count(css("#fist")) == 0
}

test "a guest's button drops them on the bed, and takes them off again" {
  tab = open_page()
  expect tab.count(css(".sleeper")) == 2
  tab.click("Biscuit")
  expect tab.attribute("Biscuit", "aria-pressed") == "true" and gap_under(tab, "biscuit") > 250.0
  wait(3s)
  expect 120.0 < gap_under(tab, "biscuit") < 160.0
  tab.click("Biscuit")
  expect tab.attribute("Biscuit", "aria-pressed") == "false" and tab.count(css(".sleeper")) == 2
}

test "Mabel sinks when Gus gets up" {
  tab = open_page()
  beside_gus = gap_under(tab, "mabel")
  tab.click("Gus")
  wait(3s)
  expect gap_under(tab, "mabel") < beside_gus - 5.0
}

test "a sleeper can be carried across the bed and dropped" {
  tab = open_page()
  (x, y) = spot_of(tab, "mabel")
  point(tab, x, y)
  tab.pointer_down()
  point(tab, 680.0, 270.0)
  wait(2s)
  expect spot_of(tab, "mabel").1.is_near(270.0, 3.0) and tab.count(css("#fist")) == 0
  tab.pointer_up()
  wait(3s)
  expect spot_of(tab, "mabel").0.is_near(680.0, 15.0) and gap_under(tab, "mabel") < 160.0
}

test "pushing one sleeper toward the floor lifts the other" {
  tab = open_page()
  before = gap_under(tab, "mabel")
  (x, y) = spot_of(tab, "gus")
  point(tab, x, y)
  tab.pointer_down()
  point(tab, x, 690.0)
  wait(2s)
  expect gap_under(tab, "gus") < 10.0 and gap_under(tab, "mabel") > before + 20.0
}

test "a sleeper who is dragged off the end lands on the bed" {
  tab = open_page()
  (x, y) = spot_of(tab, "gus")
  point(tab, x, y)
  tab.pointer_down()
  point(tab, -10.0, -50.0)
  wait(2s)
  tab.pointer_up()
  wait(3s)
  expect spot_of(tab, "gus").0 >= 258.0 and 80.0 < gap_under(tab, "gus") < 160.0
}

test "a press on the wall or with the other button does nothing" {
  tab = open_page()
  point(tab, 420.0, 30.0)
  click_here(tab)
  point_at_chamber(tab, 6)
  tab.right_click(css("#scene"))
  expect tab.count(css("#fist")) == 0
}

test "a stroke of the pump adds air to the ledger, and lifts the sleepers" {
  tab = open_page()
  expect tab.texts(css("#pumped")) == ["128,400"]
  before = gap_under(tab, "gus")
  tab.click("Pump")
  wait(3s)
  pumped = figure(tab, "pumped")
  expect pumped > 130_000 and gap_under(tab, "gus") > before + 1.0
  expect figure(tab, "inside") == pumped - figure(tab, "escaped")
  wait(2s)
  expect figure(tab, "pumped") == pumped
}

test "the pump in the picture works for as long as it's held" {
  tab = open_page()
  point(tab, 70.0, 600.0)
  tab.pointer_down()
  wait(2s)
  early = figure(tab, "pumped")
  wait(1s)
  expect figure(tab, "pumped") > early
  tab.pointer_up()
  wait(1s)
  late = figure(tab, "pumped")
  wait(2s)
  expect figure(tab, "pumped") == late
}

test "Biscuit's basket sends him to the bed, and calls him back" {
  tab = open_page()
  expect tab.count(css("#waiting-dog")) == 1
  tab.click(css("#basket"))
  expect tab.count(css("#biscuit")) == 1 and tab.count(css("#waiting-dog")) == 0
  tab.click(css("#basket"))
  expect tab.count(css("#biscuit")) == 0 and tab.count(css("#waiting-dog")) == 1
  expect diary_lines(tab)[0] == "10:00 pm Biscuit goes back to his basket."
}

test "the mattress can still be pressed after a sleeper is sent off in mid-drag" {
  tab = open_page()
  (x, y) = spot_of(tab, "gus")
  point(tab, x, y)
  tab.pointer_down()
  point(tab, 1300.0, 300.0)
  tab.press_in("Gus", "enter")
  tab.pointer_up()
  click_chamber(tab, 6)
  expect tab.count(css("#gus")) == 0 and tab.count(css("#fist")) == 1
}

test "the mattress can still be pressed after a sleeper is sent off with an arrow key held" {
  tab = open_page()
  tab.click("Biscuit")
  tab.focus(css("#biscuit"))
  tab.key_down("up")
  tab.click(css("#basket"))
  tab.key_up("up")
  tab.press_in("Chamber", "space")
  expect tab.count(css("#biscuit")) == 0 and tab.count(css("#fist")) == 1
}

test "clicking about at random breaks nothing" {
  set_time_limit(120s)
  open_page().run_random_steps(30)
}

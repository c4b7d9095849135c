import random
import test_tabs { css, wait }
import ../helpers {
  chamber_height, chambers_with, diary_lines, gap_under, open_page, point_at_chamber, spot_of,
}

with test_tabs

test "the keys prick and patch a chamber, and stop at the end of the bed" {
  tab = open_page()
  tab.click("Pin")
  tab.focus("Chamber")
  for key in ["end", "right", "left", "enter"] { tab.press(key) }
  expect chambers_with(tab, "hole") == [7, 11]
    and tab.attribute("Chamber", "aria-valuetext") == "11, holed"
  tab.click("Patch")
  tab.press_in("Chamber", "space")
  expect chambers_with(tab, "patch") == [11]
}

test "a held key presses and slides, until the focus moves on" {
  tab = open_page()
  tab.focus("Chamber")
  tab.key_down("space")
  tab.press("right")
  tab.press("right")
  wait(3s)
  expect chamber_height(tab, 8) < 50.0
  tab.press("tab")
  wait(1s)
  expect tab.count(css("#fist")) == 0
}

test "an arrow lifts a sleeper, who drops when it's let go" {
  tab = open_page()
  before = gap_under(tab, "mabel")
  tab.focus(css("#mabel"))
  tab.key_down("up")
  for _ in 0..5 { tab.key_repeat("up") }
  wait(1s)
  expect gap_under(tab, "mabel").is_near(before + 110.0, 2.0)
  tab.key_up("up")
  wait(3s)
  expect gap_under(tab, "mabel").is_near(before, 5.0)
}

test "the other arrows carry a sleeper their own ways" {
  tab = open_page()
  (key, across, down) = each(("left", -50.0, 0.0), ("right", 50.0, 0.0), ("down", 0.0, 50.0))
  tab.focus(css("#mabel"))
  tab.key_down("up")
  for _ in 0..8 { tab.key_repeat("up") }
  wait(1s)
  (x, y) = spot_of(tab, "mabel")
  tab.key_down(key)
  wait(1s)
  expect spot_of(tab, "mabel").0.is_near(x + across, 1.0)
  expect spot_of(tab, "mabel").1.is_near(y + down, 1.0)
}

test "Space pricks the chamber that the pin is over, even if the mouse put it there" {
  tab = open_page()
  tab.click("Pin")
  tab.focus("Chamber")
  point_at_chamber(tab, 11)
  expect tab.has_text(css("#reading"), "Chamber 11:")
  tab.press("space")
  expect diary_lines(tab)[0] == "10:00 pm Chamber 11 springs a leak."
}

test "a sleeper who is held up by one arrow can be nudged along with another" {
  tab = open_page()
  tab.focus(css("#mabel"))
  tab.key_down("up")
  for _ in 0..8 { tab.key_repeat("up") }
  wait(1s)
  (x, y) = spot_of(tab, "mabel")
  tab.press("left")
  wait(2s)
  expect spot_of(tab, "mabel").1.is_near(y, 1.0)
  expect spot_of(tab, "mabel").0.is_near(x - 50.0, 1.0)
}

test "a sleeper who was held against the end of the bed comes straight back with the other arrow" {
  tab = open_page()
  tab.focus(css("#mabel"))
  tab.key_down("right")
  for _ in 0..90 { tab.key_repeat("right") }
  wait(1s)
  at_end = spot_of(tab, "mabel").0
  tab.key_down("left")
  tab.key_up("right")
  for _ in 0..10 { tab.key_repeat("left") }
  wait(1s)
  expect spot_of(tab, "mabel").0 < at_end - 90.0
}

test "a key that was never reported as let go doesn't keep the next hold from ending" {
  tab = open_page()
  tab.focus(css("#mabel"))
  tab.key_down("up")
  tab.focus("Pump")
  tab.key_up("up")
  tab.press_in("Chamber", "space")
  expect tab.count(css("#fist")) == 1 and tab.count(css("#scene.holding")) == 0
}

test "letting go of Command drops a sleeper, since a Mac may have kept quiet about the arrow" {
  tab = open_page()
  tab.focus(css("#mabel"))
  for key in ["up", "meta"] { tab.key_down(key) }
  expect tab.count(css("#scene.holding")) == 1
  tab.key_up("meta")
  expect tab.count(css("#scene.holding")) == 0
}

type Key = left | right | up | down | space | enter | shift

test "the keys hold on for just as long as one of their own is down" {
  (target, own_keys) = each(
    (css("#gus"), [Key.left, :right, :up, :down].list()),
    ("Chamber", [Key.space, :enter].list()),
  )
  tab = open_page()
  tab.focus(target)
  var held = Set<Key>(), rng = random.new(1)
  for _ in 0..200 {
    key = Key.all[rng.below(Key.all.size)]
    if held.swap_remove(key) {
      tab.key_up(key.name)
    } else {
      _ = held.add(key)
      tab.key_down(key.name)
    }

    expect (tab.count(css("#scene.holding")) == 1) == own_keys.any(own => held.has(own))
  }
}

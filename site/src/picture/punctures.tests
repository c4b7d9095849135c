import test_tabs { css, wait }
import ../helpers {
  chamber_x, chambers_with, click_chamber, click_here, figure, numbers_in, open_page, point,
  point_at_chamber, selector_of, spot_of,
}

with test_tabs

test "the bed leaks from the start, until its hole is patched" {
  tab = open_page()
  wait(1s)
  expect chambers_with(tab, "hole") == [7] and tab.count(css(".jet")) == 1
  tab.click("Patch")
  click_chamber(tab, 7)
  expect chambers_with(tab, "patch") == [7] and tab.count(css(".hole, .jet, #fist")) == 0
  escaped = figure(tab, "escaped")
  wait(3s)
  expect escaped > 0 and figure(tab, "escaped") == escaped
  expect figure(tab, "inside") == 128_400 - escaped
}

test "a second hole lets out about twice as much" {
  tab = open_page()
  wait(2s)
  with_one = figure(tab, "escaped")
  tab.click("Pin")
  click_chamber(tab, 12)
  expect chambers_with(tab, "hole") == [7, 12] and tab.count(css(".jet")) == 2
  wait(2s)
  expect F64(figure(tab, "escaped") - with_one).is_near(2.0 * F64(with_one), 0.4 * F64(with_one))
}

test "a patch closes one hole of three, and it stays on through a squashing and a pumping" {
  tab = open_page()
  tab.click("Pin")
  for chamber in [1, 6] { click_chamber(tab, chamber) }
  tab.click("Patch")
  click_chamber(tab, 6)
  tab.click("Hand")
  tab.click("Pump")
  point_at_chamber(tab, 6)
  tab.pointer_down()
  wait(2s)
  expect chambers_with(tab, "hole") == [1, 7] and chambers_with(tab, "patch") == [6]
  expect tab.count(css(".hole")) == 2 and tab.count(css(".jet")) == 2
}

test "a patch with no hole, or a pin in an old one, gets an explanation" {
  tab = open_page()
  tab.click("Patch")
  click_chamber(tab, 3)
  expect tab.is_visible("Chamber 3 has no hole to patch.")
    and chambers_with(tab, "patch").is_empty()
  tab.click("Pin")
  click_chamber(tab, 7)
  expect tab.is_visible("Chamber 7 has a hole already.") and tab.count(css(".hole")) == 1
}

test "a patch that just misses a hole goes on it" {
  tab = open_page()
  tab.click("Patch")
  point_at_chamber(tab, 8)
  expect tab.has_text(css("#reading"), "Chamber 7:")
  click_chamber(tab, 8)
  expect chambers_with(tab, "patch") == [7]
}

test "once a hole is patched, the patch is shown over the one that another click would close" {
  tab = open_page()
  tab.click("Pin")
  click_chamber(tab, 8)
  tab.click("Patch")
  click_chamber(tab, 7)
  expect chambers_with(tab, "patch") == [7] and tab.has_text(css("#reading"), "Chamber 8:")
  click_here(tab)
  expect chambers_with(tab, "patch") == [7, 8]
}

test "each hole is drawn on its own chamber, and hisses only while air is getting out" {
  set_time_limit(120s)
  tab = open_page()
  tab.click("Pin")
  tab.press_in("Chamber", "home")
  for chamber in 1..=12 {
    for key in ["space", "right"] { tab.press(key) }

    // A hole is a little way back from the cut, so perspective draws it toward the middle.
    x = numbers_in(tab, selector_of("hole", chamber), "transform")[0]
    expect x.is_near(chamber_x(chamber), 11.0)
  }

  expect tab.count(css(".jet")) == 12
  tab.click("Hurry")
  wait(20s)
  expect figure(tab, "inside") == 0 and figure(tab, "escaped") == 128_400
  expect tab.count(css(".hole")) == 12 and tab.count(css(".jet, .leftward, .rightward")) == 0
}

test "a pin or a patch goes past a sleeper, and a pin goes through a patch" {
  tab = open_page()
  (x, y) = spot_of(tab, "gus")
  for (tool, holes, patches) in [("Pin", 2, 0), ("Patch", 1, 1), ("Pin", 2, 0)] {
    tab.click(tool)
    point(tab, x, y)
    click_here(tab)
    expect tab.count(css(".hole")) == holes and tab.count(css("[id^=patch-]")) == patches
  }
}

test "as the bed sinks under everyone, each hole's hiss is still seen, but never on a face" {
  set_time_limit(120s)
  tab = open_page()
  for button in ["Pip", "Biscuit", "Pin"] { tab.click(button) }
  tab.press_in("Chamber", "home")
  for _ in 0..12 {
    for key in ["space", "right"] { tab.press(key) }
  }

  for step in 0..16 {
    wait(if step < 4 { 400ms } else { 3s })
    faces = tab.bounding_boxes(css(".sleeper .features"))
    for hiss in tab.bounding_boxes(css(".jet > *")) {
      expect faces.all(face => not face.overlaps(hiss))
    }

    expect faces.size == 4 and tab.count(css(".jet text")) == 12
  }
}

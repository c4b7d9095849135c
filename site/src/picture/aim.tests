import random
import test_tabs { BrowserTab, css, wait }
import ../helpers {
  click_here, diary_lines, next_mishap, open_page, open_weekend, point, point_in_window, scroll_to,
  spot_of,
}

with test_tabs

// The chamber that the caption names, and that's outlined in the picture.
fn shown_chamber(tab: BrowserTab) -> Int? {
  caption = try tab.texts(css("#reading")).first()
  number = caption.cut(':').0.replace("Chamber ", "").to_int() else panic("that isn't a chamber")
  expect tab.attribute(css("#aim"), "d") == tab.attribute(css("#chamber-{number - 1} .face"), "d")
  number - 1
}

fn seals(tab: BrowserTab) -> List<Text> {
  List.filled_by(12, chamber => {
    if tab.count(css("#hole-{chamber}")) == 1 { return "holed" }
    if tab.count(css("#patch-{chamber}")) == 1 { "patched" } else { "whole" }
  })
}

fn expect_lands_where_shown(tab: BrowserTab, tool: Str, use_tool: fn()) {
  var expected = seals(tab)
  if shown_chamber(tab) is some(chamber) {
    if tool == "Pin" {
      expected[chamber] = "holed"
    } else if expected[chamber] == "holed" {
      expected[chamber] = "patched"
    }
  }

  use_tool()
  expect seals(tab) == expected
}

test "however the mouse and the keys are mixed, a pin or a patch lands where it's shown" {
  set_time_limit(120s)
  var rng = random.new(each(1, 2))
  tab = open_page()
  tab.click("Hurry")
  for _ in 0..12 {
    tool = ["Pin", "Patch"][rng.below(2)]
    is_keyboard = rng.below(2) == 0
    tab.press_in("Chamber", ["left", "right", "home", "end"][rng.below(4)])

    // These are on the cut, on top of the bed until it sinks, and on the wall.
    point(tab, F64(200 + rng.below(800)), [636.0, 636.0, 330.0, 20.0][rng.below(4)])
    tab.press_in(tool, "enter")
    wait(400ms)
    if is_keyboard {
      tab.focus("Chamber")
      if rng.below(2) == 0 {
        point(tab, F64(200 + rng.below(800)), [636.0, 20.0][rng.below(2)])
      }
    }

    for _ in 0..2 {
      expect_lands_where_shown(tab, tool, () => {
        if is_keyboard { return tab.press("space") }
        tab.pointer_down()
        tab.pointer_up()
      })
    }
  }
}

test "a pin that's chosen while the pointer rests on a sleeper is shown under them" {
  tab = open_page()
  (x, y) = spot_of(tab, "gus")
  point(tab, x, y)
  expect shown_chamber(tab) is none
  tab.press_in("Pin", "enter")
  expect shown_chamber(tab) == 2
}

test "after a scroll under a resting mouse, the outline is on the chamber that's pricked" {
  tab = open_weekend()
  tab.resize(900, 600)
  tab.press_in("Pin", "enter")
  scroll_to(tab, 100.0)
  point_in_window(tab, (268.0, 341.0))
  expect shown_chamber(tab) == 2
  scroll_to(tab, 0.0)
  expect shown_chamber(tab) == 1
  click_here(tab)
  expect diary_lines(tab)[0].ends_with("Chamber 2 springs a leak.")
}

test "once Gus has rolled under a resting hand, no chamber is outlined, and a click picks him up" {
  set_time_limit(120s)
  tab = open_weekend()
  tab.resize(1366, 768)
  point(tab, 565.0, 450.0)
  expect shown_chamber(tab) == 5
  for _ in 0..2 { _ = next_mishap(tab) }
  tab.press_in("Hurry", "enter")
  wait(8s)
  expect shown_chamber(tab) is none and tab.count(css("#aim")) == 0
  click_here(tab)
  expect diary_lines(tab)[0].ends_with("Gus is picked up, and wakes.")
}

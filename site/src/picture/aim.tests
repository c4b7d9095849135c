import random
import test_tabs { BrowserTab, css, wait }
import ../helpers {
  chamber_x, chambers_with, click_here, diary_lines, hurry_to_book, next_mishap, numbers_in,
  open_page, open_weekend, point, point_at_chamber, point_in_window, scroll_to, selector_of,
  spot_of, use_tool,
}

with test_tabs

// The chamber that the caption names, and that's outlined in the picture.
fn shown_chamber(tab: BrowserTab) -> Int? {
  caption = try tab.texts(css("#reading")).first()
  number = caption.cut(':').0.replace("Chamber ", "").to_int() else panic("that isn't a chamber")
  face = css("{selector_of("chamber", number)} .face")
  expect tab.attribute(css("#aim"), "d") == tab.attribute(face, "d")
  number
}

fn expect_lands_where_shown(tab: BrowserTab, tool: Str, use_tool: fn()) {
  var holes = chambers_with(tab, "hole"), patches = chambers_with(tab, "patch")
  if shown_chamber(tab) is some(chamber) {
    if tool == "Pin" and not holes.has(chamber) {
      holes.push(chamber)
      patches.retain(other => other != chamber)
    } else if tool == "Patch" and holes.has(chamber) {
      patches.push(chamber)
      holes.retain(other => other != chamber)
    }
  }

  use_tool()
  expect chambers_with(tab, "hole") == holes.sorted()
  expect chambers_with(tab, "patch") == patches.sorted()
}

test "however the mouse and the keys are mixed, a pin or a patch lands where it's shown" {
  set_time_limit(120s)
  var rng = random.new(each(1, 2))
  tab = open_page()
  tab.click("Hurry")
  for _ in 0..12 {
    tool = ["Pin", "Patch"][rng.below(2)]
    is_keyboard = rng.below(2) == 0
    tab.press_in("Chamber", ["left", "right", "home", "end"][rng.below(4)])

    // These are on the cut, on top of the bed until it sinks, and on the wall.
    point(tab, F64(200 + rng.below(800)), [636.0, 636.0, 330.0, 20.0][rng.below(4)])
    tab.press_in(tool, "enter")
    wait(400ms)
    if is_keyboard {
      tab.focus("Chamber")
      if rng.below(2) == 0 {
        point(tab, F64(200 + rng.below(800)), [636.0, 20.0][rng.below(2)])
      }
    }

    for _ in 0..2 {
      expect_lands_where_shown(tab, tool, () => if is_keyboard {
        tab.press("space")
      } else {
        click_here(tab)
      })
    }
  }
}

test "a pin that's chosen while the pointer rests on a sleeper is shown under them" {
  tab = open_page()
  (x, y) = spot_of(tab, "gus")
  point(tab, x, y)
  expect shown_chamber(tab) is none
  tab.press_in("Pin", "enter")
  expect shown_chamber(tab) == 3
}

test "after a scroll under a resting mouse, the outline is on the chamber that's pricked" {
  tab = open_weekend()
  tab.resize(900, 600)
  tab.press_in("Pin", "enter")
  scroll_to(tab, 100.0)
  point_in_window(tab, (268.0, 341.0))
  expect shown_chamber(tab) == 3
  scroll_to(tab, 0.0)
  expect shown_chamber(tab) == 2
  click_here(tab)
  expect diary_lines(tab)[0].ends_with("Chamber 2 springs a leak.")
}

test "once Gus has rolled under a resting hand, no chamber is outlined, and a click picks him up" {
  set_time_limit(120s)
  tab = open_weekend()
  tab.resize(1366, 768)
  point(tab, 565.0, 450.0)
  expect shown_chamber(tab) == 6
  for _ in 0..2 { _ = next_mishap(tab) }
  tab.press_in("Hurry", "enter")
  wait(8s)
  expect shown_chamber(tab) is none and tab.count(css("#aim")) == 0
  click_here(tab)
  expect diary_lines(tab)[0].ends_with("Gus is picked up, and wakes.")
}

// Clicks, and expects that to use the tool on the outlined chamber and on nothing else.
fn expect_click_as_shown(tab: BrowserTab, tool: Str) {
  (shown, others) = (shown_chamber(tab), tab.texts(css("[aria-pressed=true], #pumped")))
  expect_lands_where_shown(tab, tool, () => click_here(tab))
  if tool == "Hand" and shown is some(chamber) {
    expect numbers_in(tab, "#fist", "transform")[0].is_near(chamber_x(chamber), 21.0)
  } else {
    expect tab.count(css("#fist")) == 0
  }

  wait(1400ms)
  expect shown is none or tab.texts(css("[aria-pressed=true], #pumped")) == others
}

test "whatever moves under a resting mouse, the outline shows what a click then does" {
  set_time_limit(240s)
  var rng = random.new(each(1, 2))
  tab = open_page()
  for _ in 0..16 {
    tab.resize(900, 600)
    scroll_to(tab, 30.0)

    // These are on the cut, among the sleepers, where Pip lands, and on the wall.
    (x, y) = [
      (F64(200 + rng.below(800)), 590.0),
      (F64(300 + rng.below(600)), 420.0),
      (550.0, 440.0),
      (F64(200 + rng.below(800)), 260.0),
    ][rng.below(4)]
    point(tab, x, y)
    tool = ["Hand", "Hand", "Pin", "Patch"][rng.below(4)]
    tab.fire_event(tool, "click")
    match rng.below(5) {
      0 => scroll_to(tab, [0.0, 90.0][rng.below(2)])
      1 => tab.resize([820, 980][rng.below(2)], 600)
      2 => tab.fire_event(["Gus", "Mabel", "Pip"][rng.below(3)], "click")
      3 => tab.fire_event("Restart", "click")
      else => tab.fire_event("Hurry", "click")
    }

    wait([200ms, 1s][rng.below(2)])
    expect_click_as_shown(tab, tool)
  }
}

test "where the hose or the basket is near the bed, a chamber is outlined only if it gets the click" {
  set_time_limit(120s)
  (x, y) = each((156.5, 586.0), (1042.0, 502.0), (160.0, 620.0), (1035.0, 620.0))
  tab = open_page()
  tab.click("Pin")
  point(tab, x, y)
  expect (shown_chamber(tab) is not none) == (y == 620.0)
  expect_click_as_shown(tab, "Pin")
}

test "the outline finds a mouse that the picture has scrolled under" {
  tab = open_page()
  tab.resize(900, 600)
  point_in_window(tab, (450.0, 40.0))
  expect shown_chamber(tab) is none
  scroll_to(tab, 450.0)
  wait(200ms)
  expect shown_chamber(tab) == 7
}

test "with Hand over a sleeper nothing is outlined, even if the keys had chosen a chamber" {
  tab = open_page()
  tab.press_in("Chamber", "end")
  expect shown_chamber(tab) == 12
  (x, y) = spot_of(tab, "gus")
  point(tab, x, y)
  expect shown_chamber(tab) is none
}

test "the outline goes back to a resting mouse when the keys leave the mattress" {
  tab = open_page()
  point_at_chamber(tab, 4)
  tab.press_in("Chamber", "end")
  expect shown_chamber(tab) == 12
  tab.press("tab")
  expect shown_chamber(tab) == 4
}

test "nothing is outlined while the book or its pause would take the click" {
  set_time_limit(120s)
  tab = open_page()
  point_at_chamber(tab, 1)
  hurry_to_book(tab)
  expect shown_chamber(tab) is none
  tab.press("escape")
  wait(700ms)
  expect shown_chamber(tab) is none
  wait(100ms)
  expect shown_chamber(tab) == 1
}

test "the keys' outline isn't drawn under a mouse whose click would go elsewhere" {
  // Gus is lying on chamber 3, and a patch on chamber 8 would go on the hole in 7.
  (tool, x, y, chamber) = each(("Hand", 365.0, 495.0, 3), ("Patch", 705.0, 600.0, 8))
  tab = open_page()
  tab.click(tool)
  point(tab, x, y)
  tab.press_in("Chamber", "home")
  for picked in 1..=12 {
    expect shown_chamber(tab) == if picked == chamber { none } else { some(picked) }
    tab.press("right")
  }
}

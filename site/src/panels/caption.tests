import random
import test_tabs { BrowserTab, css, role, wait }
import ../guest { Guest }
import ../helpers {
  click_here, diary_lines, hurry_to_book, is_on_screen, middle_of, open_on_phone, open_page,
  open_weekend, point, point_at_chamber, scroll_to, selector_of, spot_of, standing_of,
  tap_in_window, use_tool, wait_out_pause,
}

with test_tabs

test "for a weekend's first ten minutes, the caption gives its goal in place of Hand's hint" {
  set_time_limit(120s)
  (goal, hint) = ("Patch the seams, and let them sleep.", "Press the mattress, or drag a sleeper.")
  tab = open_page()
  tab.resize(1366, 768)
  tab.click("Weekend")
  wait(9800ms)
  expect tab.texts(css("#time")) == ["10:09 pm"] and tab.texts(css(".caption > p")) == [goal]
  tab.click("Pin")
  expect tab.texts(css(".caption > p")) == ["Pick a chamber to prick."]
  tab.click("Hand")
  expect tab.texts(css(".caption > p")) == [goal]
  wait(400ms)
  expect tab.texts(css("#time")) == ["10:10 pm"] and tab.texts(css(".caption > p")) == [hint]

  hurry_to_book(tab)
  tab.press_in("On to Saturday", "enter")
  wait_out_pause()
  expect tab.texts(css("#time")) == ["10:00 pm"] and tab.texts(css(".caption > p")) == [hint]
}

const notice = ".notice p"

// The paths are the top of the mattress.
const pressable = "button, .sleeper, .face, #scene > path, #pump, #clock, #basket"

// These keep still unless the layout changes.
const fixtures = "h1, button, #scene, #clock circle, #basket, .caption, .panel"

fn expect_clear_notice(tab: BrowserTab, words: Str, width: Int, height: Int) {
  for box in tab.bounding_boxes(css(notice)) {
    expect tab.bounding_boxes(css(pressable)).all(other => not other.overlaps(box))
    expect is_on_screen(box, width, height)
  }

  expect tab.texts(css(notice)) == [words] and not tab.overflows_horizontally(css(notice))
}

test "three taps with Patch leave one notice, which covers nothing and can be tapped safely" {
  set_time_limit(120s)
  (width, height) = each((390, 664), (390, 800), (667, 375), (844, 390), (1366, 768))
  tab = open_on_phone(width, height)
  for button in ["Weekend", "Patch"] { tab.press_in(button, "enter") }
  (layout, standing) = (tab.bounding_boxes(css(fixtures)), standing_of(tab))
  for chamber in [1, 4, 9] {
    tap_in_window(tab, middle_of(tab, css(selector_of("chamber", chamber))))
    wait(600ms)
  }

  expect_clear_notice(tab, "Chamber 9 has no hole to patch.", width, height)
  expect tab.bounding_boxes(css(fixtures)) == layout

  // The last of these taps come after it has gone.
  box = tab.bounding_box(css(notice))
  for (across, down) in [
    (0.02, 0.1), (0.98, 0.1), (0.5, 0.5), (0.02, 0.9), (0.98, 0.9), (0.9, 0.5),
  ] {
    for _ in 0..2 {
      tap_in_window(tab, (box.x + across * box.width, box.y + down * box.height))
      wait(400ms)
    }
  }

  expect standing_of(tab) == standing and diary_lines(tab) == ["10:00 pm Lights out."]
  expect tab.texts(css("[aria-pressed=true]")) == ["Patch", "Gus", "Mabel", "Weekend"]
  expect tab.texts(css("#time")) == ["10:06 pm"] and tab.count(css(notice)) == 0
}

// Each notice, and the tool and chamber that bring it once `empty_tin` is done.
const mistakes = [
  ("Chamber 12 has a hole already.", "Pin", 12),
  ("Chamber 10 has no hole to patch.", "Patch", 10),
  ("The tin is empty.", "Patch", 12),
]

fn empty_tin(tab: BrowserTab) {
  for chamber in [1, 2, 3, 12] { use_tool(tab, "Pin", chamber) }
  for chamber in [1, 2, 3] { use_tool(tab, "Patch", chamber) }
}

test "in any window, however it's scrolled, a notice is seen, and covers and moves nothing" {
  set_time_limit(240s)
  var rng = random.new(1)
  tab = open_weekend()
  empty_tin(tab)
  sizes = [(320, 640), (480, 320), (568, 320), (900, 600), (980, 480), (1200, 400), (1920, 1080)]
  for (width, height) in sizes
      + List.filled_by(8, _ => (320 + rng.below(1100), 320 + rng.below(500))) {
    tab.resize(width, height)
    (words, tool, chamber) = mistakes[rng.below(mistakes.size)]
    tab.fire_event(tool, "click")

    // The chambers are at the bottom of the window, and then at its top.
    for from_top in [F64(height) - 4.0, 4.0] {
      (picture, top) = (tab.bounding_box(css("#scene")), tab.bounding_box(css("html")).y)
      scroll_to(tab, picture.y - top + picture.height * 636.0 / 700.0 - from_top)
      point_at_chamber(tab, chamber)
      layout = tab.bounding_boxes(css(fixtures))
      click_here(tab)
      expect_clear_notice(tab, words, width, height)
      expect tab.bounding_boxes(css(fixtures)) == layout
      expect tab.has_text(css("#reading"), "Chamber {chamber}")
      expect not tab.bounding_box(css("#reading")).overlaps(tab.bounding_box(css(notice)))
    }
  }
}

test "nobody can be carried under a notice" {
  set_time_limit(120s)
  tab = open_page()
  tab.resize(900, 600)
  guest = each(Guest.all)
  if guest is :pip | :biscuit { tab.click(guest.title) }
  wait(2s)
  use_tool(tab, "Pin", 7)
  tab.press_in("Hand", "enter")
  scroll_to(tab, 0.0)
  (x, y) = spot_of(tab, guest.name)
  point(tab, x, y)
  tab.pointer_down()
  for height in [0.0, 200.0, 400.0] {
    point(tab, 0.0, height)
    for _ in 0..5 {
      wait(200ms)
      expect_clear_notice(tab, "Chamber 7 has a hole already.", 900, 600)
    }
  }
}

// A screen reader announces only what's added to a region that was there already.
test "a notice comes into a status that's always there, and stays five seconds from its last cause" {
  tab = open_page()
  expect tab.count(css("[role=status]")) == 1
  for _ in 0..2 {
    use_tool(tab, "Pin", 7)
    wait(4900ms)
    expect tab.texts(role(:status)) == ["Chamber 7 has a hole already."]
  }

  wait(200ms)
  expect tab.count(css(notice)) == 0 and tab.count(css("[role=status]")) == 1
}

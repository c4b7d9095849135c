import test_tabs { BrowserTab, css, wait }
import ../helpers {
  diary_lines, is_on_screen, middle_of, open_on_phone, standing_of, tap_in_window,
}

with test_tabs

const notice = ".toast"

// The paths are the top of the mattress.
const pressable = "button, .sleeper, .face, #scene > path, #pump, #clock, #basket"

// These keep still unless the layout changes.
const fixtures = "h1, button, #scene, #clock circle, #basket, .caption, .panel"

fn expect_clear_notice(tab: BrowserTab, words: Str, width: Int, height: Int) {
  expect tab.texts(css(notice)) == [words]
  box = tab.bounding_box(css(notice))
  expect is_on_screen(box, width, height) and not tab.overflows_horizontally(css(notice))
  expect tab.bounding_boxes(css(pressable)).all(other => not other.overlaps(box))
}

test "three taps with Patch leave one notice, which covers nothing and can be tapped safely" {
  set_time_limit(120s)
  (width, height) = each((390, 664), (390, 800), (667, 375), (844, 390), (1366, 768))
  tab = open_on_phone(width, height)
  for button in ["Weekend", "Patch"] { tab.tap(button) }
  (layout, standing) = (tab.bounding_boxes(css(fixtures)), standing_of(tab))
  for chamber in [0, 3, 8] {
    tap_in_window(tab, middle_of(tab, css("#chamber-{chamber}")))
    wait(600ms)
  }

  expect_clear_notice(tab, "Chamber 9 has no hole to patch.", width, height)
  expect tab.bounding_boxes(css(fixtures)) == layout

  // The last of these taps come after it has gone.
  box = tab.bounding_box(css(notice))
  for (across, down) in [
    (0.02, 0.1), (0.98, 0.1), (0.5, 0.5), (0.02, 0.9), (0.98, 0.9), (0.9, 0.5),
  ] {
    for _ in 0..2 {
      tap_in_window(tab, (box.x + across * box.width, box.y + down * box.height))
      wait(400ms)
    }
  }

  expect standing_of(tab) == standing and diary_lines(tab) == ["10:00 pm Lights out."]
  expect tab.texts(css("[aria-pressed=true]")) == ["Patch", "Gus", "Mabel", "Weekend"]
  expect tab.texts(css("#time")) == ["10:06 pm"] and tab.count(css(notice)) == 0
}

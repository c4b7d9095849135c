import random
import test_tabs { BrowserTab, css, wait }
import ./helpers {
  chambers_with, click_here, diary_lines, figure, finger_down_in_window, hurry_to_book,
  hurry_to_seven, is_book_open, middle_of, next_mishap, open_on_phone, open_page, open_weekend,
  point_in_window, selector_of, standing_of, swipe_up, tap_in_window, use_tool, wait_for_book,
  wait_out_pause,
}

with test_tabs

fn patch_as_seams_give_way(tab: BrowserTab, chambers: [Int]) {
  for chamber in chambers {
    expect next_mishap(tab).ends_with("chamber {chamber}.")
    use_tool(tab, "Patch", chamber)
  }
}

// Plays weekend 1 until the tin's last patch has gone on, early on Saturday.
fn patch_well(tab: BrowserTab) {
  tab.click("Weekend")
  patch_as_seams_give_way(tab, [4, 9])
  hurry_to_book(tab)
  wait(1s)
  tab.press_in("Top up and go on", "enter")
  wait(1s)
  patch_as_seams_give_way(tab, [2])
}

fn double_click_slowly(tab: BrowserTab, button: Str) {
  point_in_window(tab, middle_of(tab, button))
  click_here(tab)
  wait(120ms)
  click_here(tab)
}

test "a second tap on Saturday's top-up leaves Sunday alone, and Hurry works a second later" {
  set_time_limit(240s)
  gap = each(100ms, 400ms, 600ms)
  tab = open_on_phone(390, 800)
  patch_well(tab)
  hurry_to_book(tab)
  wait(1s)
  (stars, place) = (standing_of(tab)[2], middle_of(tab, "Top up and go on"))
  tap_in_window(tab, place)
  wait(gap)
  tap_in_window(tab, place)
  expect standing_of(tab) == ["Weekend 1 · Sunday", "0 in the tin", stars]
  expect tab.count(css("[id^=patch-]")) == 3
  wait(1s - gap)
  tab.tap("Hurry")
  expect tab.attribute("Hurry", "aria-pressed") == "true"
}

test "a second Enter or Space on Friday's top-up doesn't press Weekend" {
  set_time_limit(120s)
  key = each("enter", "space")
  tab = open_weekend()
  tab.resize(1366, 768)
  hurry_to_seven(tab)
  tab.focus("Weekend")
  wait_for_book(tab)
  wait(1s)
  for _ in 0..2 { tab.press("tab") }
  expect tab.is_focused("Top up and go on")
  tab.press(key)
  wait(150ms)
  tab.press(key)
  wait(1s)
  expect tab.is_focused("Weekend") and standing_of(tab).first() == "Weekend 1 · Saturday"
}

test "the book stays shut while the host pumps after seven, and opens once they stop" {
  set_time_limit(240s)
  is_keyboard = each(false, true)
  tab = open_on_phone(1024, 768)
  patch_well(tab)
  hurry_to_seven(tab)
  place = middle_of(tab, "Pump")
  tab.focus("Pump")
  for _ in 0..10 {
    pumped = figure(tab, "pumped")
    if is_keyboard { tab.press("enter") } else { tap_in_window(tab, place) }
    wait(600ms)
    expect not is_book_open(tab) and figure(tab, "pumped") > pumped
  }

  wait(400ms)
  expect not is_book_open(tab)
  wait(1s)
  expect is_book_open(tab) and standing_of(tab)[0] == "Weekend 1 · Saturday"
}

test "a tap just after Sunday's book opens leaves the verdict, and a later one goes on" {
  set_time_limit(240s)
  tab = open_on_phone(844, 390)
  tab.tap("Weekend")
  for button in ["On to Saturday", "On to Sunday"] {
    hurry_to_book(tab)
    wait(1s)
    tab.tap(button)
    wait(1s)
  }

  hurry_to_seven(tab)
  wait_for_book(tab)
  if each(false, true) {
    for button in ["Lie in", "Reviews"] {
      wait(1s)
      tab.tap(button)
    }
  }

  wait(400ms)
  tab.tap("Next weekend")
  expect tab.is_visible(css(".verdict")) and standing_of(tab)[0] == "Weekend 1 · Sunday"
  wait(1s)
  tab.tap("Next weekend")
  expect standing_of(tab)[0] == "Weekend 2 · Friday"
}

test "with Hand, a double click on Friday's top-up wakes nobody" {
  set_time_limit(120s)
  tab = open_weekend()
  tab.resize(1920, 1080)
  patch_as_seams_give_way(tab, [4, 9])
  tab.click("Hand")
  hurry_to_book(tab)
  wait(1s)
  double_click_slowly(tab, "Top up and go on")
  wait(1s)
  expect diary_lines(tab) == ["10:00 pm Lights out."] and tab.count(css(".snore")) == 3
}

test "with Pin, a double click on Friday's top-up makes no hole" {
  set_time_limit(120s)
  tab = open_weekend()
  tab.resize(1366, 768)
  tab.click("Pin")
  hurry_to_book(tab)
  wait(1s)
  double_click_slowly(tab, "Top up and go on")
  expect standing_of(tab)[0] == "Weekend 1 · Saturday"
  expect chambers_with(tab, "hole") == [4, 9]
}

test "in free play, a double click on Stay another night doesn't use the tool" {
  set_time_limit(120s)
  tab = open_page()
  tab.click(each("Hand", "Pin", "Patch"))
  hurry_to_book(tab)
  wait(1s)
  double_click_slowly(tab, "Stay another night")
  expect diary_lines(tab) == ["10:00 pm Chamber 7 springs a leak.", "10:00 pm Lights out."]
  expect chambers_with(tab, "hole") == [7]
  expect tab.count(css("#fist, .holding")) == 0 and not tab.has_text(css("main"), "no hole")
}

type Way = click | tap | key

fn press_down(tab: BrowserTab, way: Way, place: (F64, F64), key: Str) {
  match way {
    :click => {
      point_in_window(tab, place)
      tab.pointer_down()
    }
    :tap => finger_down_in_window(tab, place)
    :key => tab.key_down(key)
  }
}

fn let_up(tab: BrowserTab, way: Way, key: Str) {
  match way {
    :click => tab.pointer_up()
    :tap => tab.finger_up()
    :key => tab.key_up(key)
  }
}

// All that a press could change. After seven, none of it changes by itself.
fn state_of(tab: BrowserTab) -> (List<Text>, Int) {
  (
    tab.texts(css("h2, #time, #pumped, [aria-pressed=true], button:focus, [role=status]")),
    tab.count(css(".hole, #fist, .holding")),
  )
}

// Anywhere that can be pressed, and the name by which the keys get there if they can.
fn draw_target(tab: BrowserTab, edit rng: random.Rng) -> ((F64, F64), Text) {
  if is_book_open(tab) {
    button = ["Lie in", "Stay another night"][rng.below(2)]
    return (if rng.below(3) == 0 { (5.0, 5.0) } else { middle_of(tab, button) }, button)
  }

  if rng.below(2) == 0 {
    buttons = tab.texts(css(".controls button"))
    button = buttons[rng.below(buttons.size)]
    return (middle_of(tab, button), button)
  }

  things: List<Text> =
    ["#pump", "#basket", "#gus"] + [3, 7, 12].map(chamber => selector_of("chamber", chamber))
  (middle_of(tab, css(things[rng.below(things.size)])), "Chamber")
}

fn turn_book(tab: BrowserTab, edit rng: random.Rng) {
  was_open = is_book_open(tab)
  button = if was_open { "Lie in" } else { "Reviews" }
  match rng.below(if was_open { 6 } else { 4 }) {
    0 => tab.click(button)
    1 => tab.tap(button)
    2 => tab.press_in(button, "enter")
    3 => tab.press_in(button, "space")
    4 => tab.press("escape")
    else => tap_in_window(tab, (5.0, 5.0))
  }

  expect is_book_open(tab) != was_open
}

test "however the book opens or closes, no press that begins in the next 0.75 seconds counts" {
  set_time_limit(240s)
  var rng = random.new(1)
  tab = open_page()
  hurry_to_book(tab)
  for _ in 0..48 {
    if not is_book_open(tab) {
      tab.press_in(["Hand", "Pin", "Patch"][rng.below(3)], "enter")
    }

    turn_book(tab, edit rng)
    (way, key) = [(Way.click, ""), (:tap, ""), (:key, "enter"), (:key, "space")][rng.below(4)]
    (place, name) = draw_target(tab, edit rng)
    if way == :key { tab.focus(name) }
    before = state_of(tab)
    gap = [0ms, 150ms, 550ms, 740ms][rng.below(4)]
    wait(gap)
    press_down(tab, way, place, key)
    expect state_of(tab) == before

    // Some presses are held until the time is up, and mustn't count then either.
    is_held = rng.below(2) == 0
    if is_held { wait(750ms - gap) }
    if way == :key { tab.key_repeat(key) }
    let_up(tab, way, key)
    if not is_held { wait(750ms - gap) }
    expect state_of(tab) == before
  }
}

test "just after the book opens or closes, Tab, Escape and scrolling work, and the night runs on" {
  set_time_limit(120s)
  tab = open_on_phone(844, 390)
  hurry_to_seven(tab)
  wait_for_book(tab)
  tab.press("tab")
  expect tab.is_focused("Stay another night")
  tab.press("escape")
  expect not is_book_open(tab)
  tab.scroll_by(css("#scene"), 0.0, 40.0)
  expect tab.bounding_box(css("html")).y == -40.0
  swipe_up(tab, css("#scene"), 635.0, 600.0, 400.0)
  expect tab.bounding_box(css("html")).y < -80.0

  for button in ["Reviews", "Stay another night"] {
    wait_out_pause()
    tab.press_in(button, "enter")
  }

  wait(600ms)
  expect figure(tab, "escaped") > 0
}

test "a key that opens or closes the book does nothing more for being held" {
  set_time_limit(120s)
  tab = open_page()
  hurry_to_book(tab)
  for (button, is_open) in [("Lie in", false), ("Reviews", true), ("Stay another night", false)] {
    tab.focus(button)
    tab.key_down("enter")
    for _ in 0..5 {
      wait(300ms)
      tab.key_repeat("enter")
      expect is_book_open(tab) == is_open
    }

    tab.key_up("enter")
  }

  expect tab.attribute("Hurry", "aria-pressed") == "false"
}

fn expect_book_after_quiet(tab: BrowserTab) {
  wait(1450ms)
  expect not is_book_open(tab)
  wait(100ms)
  expect is_book_open(tab)
}

// Each gap is too short for the book, and any two are long enough, so every press has to count.
test "the book opens by itself 1.5 seconds after the last press of any kind ends, and no sooner" {
  set_time_limit(240s)
  var rng = random.new(1)
  tab = open_page()
  tab.click("Hurry")

  // This one is held through seven, and for longer than the book would wait.
  tab.key_down("shift")
  hurry_to_seven(tab)
  wait(3s)
  tab.key_up("shift")
  chamber = css(selector_of("chamber", 4))
  targets = ["Pump", "Pin", "Hand", css("h1"), css("#pump"), chamber, css("[role=log]")]
  keys = ["enter", "space", "left", "escape", "shift", "a"]
  for _ in 0..24 {
    wait(1400ms)
    expect not is_book_open(tab)
    (place, key) = (middle_of(tab, targets[rng.below(targets.size)]), keys[rng.below(keys.size)])
    (way, hold) = (Way.all[rng.below(3)], [0s, 2s][rng.below(2)])
    press_down(tab, way, place, key)

    // Another press comes and goes meanwhile.
    if rng.below(3) == 0 { tab.press("b") }
    wait(hold)
    let_up(tab, way, key)
  }

  expect_book_after_quiet(tab)
}

test "left alone, the book opens 1.5 seconds after seven" {
  set_time_limit(120s)
  tab = open_page()
  hurry_to_seven(tab)
  expect_book_after_quiet(tab)
}

test "a press that's never reported as let go doesn't keep the book shut" {
  set_time_limit(120s)
  tab = open_page()
  hurry_to_seven(tab)
  wait(500ms)
  match each("another tab", "Command", "an interruption") {
    "another tab" => {
      tab.key_down("a")
      tab.hide()
      tab.show()
    }
    "Command" => {
      for key in ["meta", "a"] { tab.key_down(key) }
      tab.key_up("meta")
    }
    else => {
      tab.finger_down(css("h1"), 5.0, 5.0)
      tab.cancel_touch()
    }
  }

  expect_book_after_quiet(tab)
}

test "Reviews opens the book at once, even while a key is held" {
  set_time_limit(120s)
  tab = open_page()
  tab.click("Hurry")
  tab.key_down("shift")
  hurry_to_seven(tab)
  tab.click("Reviews")
  expect is_book_open(tab)
}

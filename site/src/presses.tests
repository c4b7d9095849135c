import test_tabs { BrowserTab, css, wait }
import ./helpers {
  click_here, diary_lines, hurry_to_book, is_book_open, middle_of, next_mishap, open_on_phone,
  open_page, open_weekend, point_in_window, standing_of, tap_in_window, use_tool,
}

with test_tabs

fn patch_as_seams_give_way(tab: BrowserTab, chambers: [Int]) {
  for chamber in chambers {
    expect next_mishap(tab).ends_with("chamber {chamber}.")
    use_tool(tab, "Patch", chamber)
  }
}

// Plays weekend 1 until the tin's last patch has gone on, early on Saturday.
fn patch_well(tab: BrowserTab) {
  tab.click("Weekend")
  patch_as_seams_give_way(tab, [4, 9])
  hurry_to_book(tab)
  wait(1s)
  tab.press_in("Top up and go on", "enter")
  wait(1s)
  patch_as_seams_give_way(tab, [2])
}

// Returns within 20 milliseconds of the book's opening by itself.
fn wait_for_book(tab: BrowserTab) {
  while not is_book_open(tab) { wait(20ms) }
}

fn hurry_to_seven(tab: BrowserTab) {
  while not tab.is_visible("Reviews") { _ = next_mishap(tab) }
}

fn double_click_slowly(tab: BrowserTab, button: Str) {
  point_in_window(tab, middle_of(tab, button))
  click_here(tab)
  wait(120ms)
  click_here(tab)
}

test "a second tap on Saturday's top-up leaves Sunday alone, and Hurry works a second later" {
  set_time_limit(240s)
  gap = each(100ms, 400ms, 600ms)
  tab = open_on_phone(390, 800)
  patch_well(tab)
  hurry_to_book(tab)
  wait(1s)
  (stars, place) = (standing_of(tab)[2], middle_of(tab, "Top up and go on"))
  tap_in_window(tab, place)
  wait(gap)
  tap_in_window(tab, place)
  expect standing_of(tab) == ["Weekend 1 · Sunday", "0 in the tin", stars]
  expect tab.count(css("[id^=patch-]")) == 3
  wait(1s - gap)
  tab.tap("Hurry")
  expect tab.attribute("Hurry", "aria-pressed") == "true"
}

test "a second Enter or Space on Friday's top-up doesn't press Weekend" {
  set_time_limit(120s)
  key = each("enter", "space")
  tab = open_weekend()
  tab.resize(1366, 768)
  hurry_to_seven(tab)
  tab.focus("Weekend")
  wait_for_book(tab)
  wait(1s)
  for _ in 0..2 { tab.press("tab") }
  expect tab.is_focused("Top up and go on")
  tab.press(key)
  wait(150ms)
  tab.press(key)
  wait(1s)
  expect tab.is_focused("Weekend") and standing_of(tab).first() == "Weekend 1 · Saturday"
}

test "a tap just after Sunday's book opens leaves the verdict, and a later one goes on" {
  set_time_limit(240s)
  tab = open_on_phone(844, 390)
  tab.tap("Weekend")
  for button in ["On to Saturday", "On to Sunday"] {
    hurry_to_book(tab)
    wait(1s)
    tab.tap(button)
    wait(1s)
  }

  hurry_to_seven(tab)
  wait_for_book(tab)
  if each(false, true) {
    for button in ["Lie in", "Reviews"] {
      wait(1s)
      tab.tap(button)
    }
  }

  wait(400ms)
  tab.tap("Next weekend")
  expect tab.is_visible(css(".verdict")) and standing_of(tab)[0] == "Weekend 1 · Sunday"
  wait(1s)
  tab.tap("Next weekend")
  expect standing_of(tab)[0] == "Weekend 2 · Friday"
}

test "with Hand, a double click on Friday's top-up wakes nobody" {
  set_time_limit(120s)
  tab = open_weekend()
  tab.resize(1920, 1080)
  patch_as_seams_give_way(tab, [4, 9])
  tab.click("Hand")
  hurry_to_book(tab)
  wait(1s)
  double_click_slowly(tab, "Top up and go on")
  wait(1s)
  expect diary_lines(tab) == ["10:00 pm Lights out."] and tab.count(css(".snore")) == 3
}

test "with Pin, a double click on Friday's top-up makes no hole" {
  set_time_limit(120s)
  tab = open_weekend()
  tab.resize(1366, 768)
  tab.click("Pin")
  hurry_to_book(tab)
  wait(1s)
  double_click_slowly(tab, "Top up and go on")
  expect standing_of(tab)[0] == "Weekend 1 · Saturday"
  expect tab.count(css(".hole")) == 2 and tab.count(css("#hole-3, #hole-8")) == 2
}

test "in free play, a double click on Stay another night doesn't use the tool" {
  set_time_limit(120s)
  tab = open_page()
  tab.click(each("Hand", "Pin", "Patch"))
  hurry_to_book(tab)
  wait(1s)
  double_click_slowly(tab, "Stay another night")
  expect diary_lines(tab) == ["10:00 pm Chamber 7 springs a leak.", "10:00 pm Lights out."]
  expect tab.count(css(".hole")) == 1 and tab.count(css("#hole-6")) == 1
  expect tab.count(css("#fist, .holding")) == 0 and not tab.has_text(css("main"), "no hole")
}

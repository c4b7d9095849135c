import test_tabs { BrowserTab, css, wait }
import ./helpers {
  chambers_with, click_here, diary_lines, figure, hurry_to_book, is_book_open, next_mishap,
  open_page, open_weekend, point, standing_of, use_tool, wait_for_book, wait_out_pause,
}

with test_tabs

fn ledger_of(tab: BrowserTab) -> List<Text> { tab.texts(css("#pumped, #escaped, #inside")) }

test "Weekend starts a whole mattress with Gus and Mabel, and Restart goes back to it" {
  tab = open_page()
  expect tab.attribute("Weekend", "aria-pressed") == "false"
  for button in ["Gus", "Pip"] { tab.click(button) }
  for button in ["Weekend", "Restart"] {
    tab.click(button)
    expect tab.attribute("Weekend", "aria-pressed") == "true"
    expect tab.count(css(".sleeper")) == 2 and tab.count(css("#gus, #mabel")) == 2
    expect figure(tab, "inside") == 128_400 and tab.count(css(".hole")) == 0
    tab.click("Hurry")
    wait(3s)
    expect diary_lines(tab) == ["10:20 pm A seam gives way in chamber 4.", "10:00 pm Lights out."]
    expect chambers_with(tab, "hole") == [4] and tab.attribute("Hurry", "aria-pressed") == "false"
  }
}

test "in a weekend, neither the guests' buttons nor the basket changes who is in bed" {
  tab = open_weekend()
  expect Guest.all.all(guest => tab.is_disabled(guest.title))
  point(tab, 1112.0, 510.0)
  click_here(tab)
  expect tab.count(css(".sleeper")) == 2 and tab.count(css("#waiting-dog")) == 1
  tab.click("Weekend")
  expect Guest.all.all(guest => tab.is_enabled(guest.title))
}

test "an empty tin says so, but only to someone who tries to patch a hole" {
  tab = open_weekend()
  for chamber in 1..=4 { use_tool(tab, "Pin", chamber) }
  for chamber in [1, 2, 3, 9] { use_tool(tab, "Patch", chamber) }
  expect tab.is_visible("Chamber 9 has no hole to patch.")
    and not tab.is_visible("The tin is empty.")
  use_tool(tab, "Patch", 4)
  expect tab.is_visible("The tin is empty.") and chambers_with(tab, "hole") == [4]
}

test "after seven the host can pump and patch, and Saturday takes the mattress as it then stands" {
  set_time_limit(120s)
  tab = open_weekend()
  hurry_to_book(tab)
  expect tab.texts(css("dialog button")) == ["Lie in", "On to Saturday", "Top up and go on"]
  expect tab.count(css(".verdict")) == 0
  tab.click("Lie in")
  wait_out_pause()
  use_tool(tab, "Patch", 4)
  tab.click("Pump")
  wait(1s)
  tab.click("Reviews")
  wait_out_pause()
  ledger = ledger_of(tab)
  tab.click("On to Saturday")
  expect ledger_of(tab) == ledger and figure(tab, "pumped") > 128_400
  expect chambers_with(tab, "patch") == [4] and chambers_with(tab, "hole") == [9]
  expect tab.count(css("#gus, #mabel, #pip")) == 3
  expect diary_lines(tab) == ["10:00 pm Lights out."] and not is_book_open(tab)
  expect standing_of(tab) == ["Weekend 1 · Saturday", "2 in the tin", "3 stars"]
  expect tab.count(css("#tin .used")) == 1

  wait_out_pause()
  tab.click("Restart")
  expect figure(tab, "inside") == 128_400 and tab.count(css("[id^=patch-], .hole, #pip")) == 0
  expect standing_of(tab) == ["Weekend 1 · Friday", "3 in the tin", "0 stars"]
}

test "a top-up starts Saturday full and asleep, and leaves nothing behind after a Restart" {
  set_time_limit(240s)
  tab = open_weekend()
  tab.set_frame_rate(4)

  // That's the whole night, unhurried.
  wait(9m)
  wait_for_book(tab)
  wait_out_pause()
  escaped = figure(tab, "escaped")
  tab.press_in("Top up and go on", "enter")
  expect 128_400 <= figure(tab, "inside") <= 131_400 and figure(tab, "escaped") == escaped
  expect figure(tab, "pumped") == figure(tab, "inside") + escaped
  expect standing_of(tab) == ["Weekend 1 · Saturday", "3 in the tin", "2 stars"]
  expect chambers_with(tab, "hole") == [4, 9]
  expect diary_lines(tab) == ["10:00 pm Lights out."] and not is_book_open(tab)
  expect tab.texts(css("#time")) == ["10:00 pm"] and tab.count(css(".snore")) == 3

  wait_out_pause()
  tab.press_in("Restart", "enter")
  expect tab.texts(css("#time")) == ["10:00 pm"] and ledger_of(tab) == ["128,400", "0", "128,400"]
  expect standing_of(tab) == ["Weekend 1 · Friday", "3 in the tin", "0 stars"]
  wait(1m)
  expect standing_of(tab)[0] == "Weekend 1 · Friday" and figure(tab, "pumped") == 128_400
  expect diary_lines(tab) == ["10:20 pm A seam gives way in chamber 4.", "10:00 pm Lights out."]
}

test "a top-up is instant, even with twelve holes and after a long read of the book" {
  set_time_limit(120s)
  tab = open_weekend()
  for chamber in 1..=12 { use_tool(tab, "Pin", chamber) }
  hurry_to_book(tab)
  wait(20s)
  tab.press_in("Top up and go on", "space")
  expect standing_of(tab)[0] == "Weekend 1 · Saturday" and tab.count(css(".hole")) == 12
  expect 128_400 <= figure(tab, "inside") <= 131_400
}

test "Sunday's book gives the verdict, and leads by keys to the same weekend or the next" {
  set_time_limit(240s)
  tab = open_weekend()
  var stars = List<Int>()
  for night in ["Friday", "Saturday", "Sunday"] {
    if night != "Friday" { tab.press_in("On to {night}", "enter") }
    hurry_to_book(tab)
    stars.push(tab.texts(css("dialog .stars")).sum(row => row.replace("☆", "").char_count()))
  }

  // It would be 9 unhurried, but a hurried guest turns over less.
  expect stars == [3, 3, 5]
  expect tab.texts(css(".verdict > *"))
    == ["11 of 45 stars", "Friday 3 of 10", "Saturday 3 of 15", "Sunday 5 of 20"]
  expect tab.texts(css("dialog button")) == ["Lie in", "Try again", "Next weekend"]
  expect standing_of(tab) == ["Weekend 1 · Sunday", "3 in the tin", "11 stars"]
  choice = each("Try again", "Next weekend")
  tab.press_in(choice, "enter")
  expect ledger_of(tab) == ["128,400", "0", "128,400"] and tab.count(css(".hole")) == 0
  expect tab.count(css(".sleeper")) == 2
  standing = standing_of(tab)
  number = if choice == "Try again" { 1 } else { 2 }
  expect standing == ["Weekend {number} · Friday", "3 in the tin", "0 stars"]
  wait_out_pause()
  first_seam = next_mishap(tab)
  expect first_seam.contains("A seam gives way")
  expect (first_seam == "10:20 pm A seam gives way in chamber 4.") == (choice == "Try again")
  tab.click("Restart")
  expect next_mishap(tab) == first_seam and standing_of(tab) == standing

  // The button always starts the first weekend.
  for _ in 0..2 { tab.click("Weekend") }
  expect standing_of(tab)[0] == "Weekend 1 · Friday"
}

test "a patch is seen to strain before it peels, and the scale marks where that begins" {
  set_time_limit(120s)
  tab = open_page()
  expect tab.count(css(".scale b")) == 0
  tab.click("Weekend")
  expect tab.texts(css(".scale b")) == ["1,200"]
  (bar, mark) = (tab.bounding_box(css(".scale span")), tab.bounding_box(css(".scale b")))
  expect (mark.x + mark.width / 2.0).is_near(bar.x + bar.width * 1200.0 / 1500.0, 1.0)

  for tool in ["Pin", "Patch"] { use_tool(tab, tool, 4) }
  expect tab.count(css(".strain")) == 0
  point(tab, 70.0, 600.0)
  tab.pointer_down()
  wait(5s)
  expect tab.count(css(".strain")) == 1 and chambers_with(tab, "strain") == [4]
  expect chambers_with(tab, "patch") == [4]
  wait(5s)
  expect tab.count(css(".strain")) == 0 and chambers_with(tab, "hole") == [4]
  expect diary_lines(tab)[0].ends_with("The patch peels off chamber 4.")
}

test "after a stroke the guests lie with their eyes open, but only in a weekend" {
  tab = open_page()
  for is_weekend in [false, true] {
    if is_weekend { tab.click("Weekend") }
    for button in ["Hurry", "Pump"] { tab.click(button) }
    wait(2s)
    expect tab.attribute("Hurry", "aria-pressed") == if is_weekend { "false" } else { "true" }
    expect tab.count(css(".sleeper .awake")) == if is_weekend { 2 } else { 0 }
    expect tab.count(css(".snore")) == if is_weekend { 0 } else { 2 }
  }
}

test "the book tells of a guest's time awake, and she complains of it" {
  set_time_limit(120s)
  tab = open_weekend()
  tab.focus(css("#mabel"))
  tab.key_down("up")
  tab.key_up("up")
  _ = next_mishap(tab)
  use_tool(tab, "Patch", 4)
  for _ in 0..2 {
    tab.press_in("Hurry", "enter")
    wait(2s)
    tab.press_in("Pump", "enter")
    wait(1s)
  }

  _ = next_mishap(tab)
  use_tool(tab, "Patch", 9)
  hurry_to_book(tab)
  expect tab.texts(css("dialog li")) == [
    "Gus★★★★★ Slept like a log. Where can I buy one? Never touched the floor. Awake for 40 minutes.",
    "Mabel★★★★☆ Such an attentive host. Who needs sleep, after all? Never touched the floor. Awake for 60 minutes.",
  ]
}

test "Weekend leaves Saturday for free play, which has no tin, seams, peeling or lost sleep" {
  set_time_limit(240s)
  tab = open_weekend()
  hurry_to_book(tab)
  tab.press_in("On to Saturday", "enter")
  wait_out_pause()
  tab.press_in("Weekend", "enter")
  expect tab.texts(css("#time")) == ["10:00 pm"] and tab.count(css(".sleeper")) == 2
  expect tab.count(css("#gus, #mabel")) == 2 and chambers_with(tab, "hole") == [7]
  for chamber in [1, 2, 4, 9, 11] {
    for tool in ["Pin", "Patch"] { use_tool(tab, tool, chamber) }
  }

  use_tool(tab, "Patch", 7)
  entries = diary_lines(tab)
  tab.press_in("Hurry", "enter")
  point(tab, 70.0, 600.0)
  tab.pointer_down()
  wait(8s)
  expect tab.texts(css("#time")) == ["12:00 am"] and tab.count(css(".strain")) == 0
  tab.pointer_up()
  hurry_to_book(tab)
  expect tab.count(css("[id^=patch-]")) == 6 and diary_lines(tab)[1..] == entries
  expect tab.texts(css(".stars")) == ["★★★★★", "★★★★★"] and tab.count(css(".lost-sleep")) == 0
}

test "after a lie-in the wall clock does nothing, and the tool stays chosen from night to night" {
  set_time_limit(120s)
  tab = open_weekend()
  tab.click("Patch")
  hurry_to_book(tab)
  tab.click("Lie in")
  wait(1s)
  tab.click(css("#clock"))
  wait(5s)
  expect not is_book_open(tab) and tab.texts(css("#time")) == ["7:00 am"]
  expect tab.is_visible("Reviews")
  for button in ["Reviews", "Top up and go on", "Restart", "Weekend"] {
    tab.click(button)
    expect tab.texts(css("fieldset:first-child [aria-pressed=true]")) == ["Patch"]
    wait(1s)
  }

  expect tab.attribute("Weekend", "aria-pressed") == "false"
}

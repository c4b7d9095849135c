// How the page fits a laptop, and a phone that's upright or on its side.
import test_tabs { becomes_true, css, wait }
import ./helpers {
  chambers_with, click_chamber, diary_lines, figure, hurry_to_book, is_on_screen, open_on_phone,
  open_page, open_weekend, point_at_chamber, spot_of, standing_of, swipe_up, wait_out_pause,
}

with test_tabs

test "on a phone nothing spills over, and the buttons stay put as the caption changes" {
  tab = open_page()
  tab.resize(320, 640)
  button = tab.bounding_box("Pump")
  tab.click("Pin")
  expect tab.bounding_box("Pump") == button
  point_at_chamber(tab, 12)
  expect tab.bounding_box("Pump") == button and not tab.overflows_horizontally(css("html"))
}

test "on a phone that's on its side, a chamber can be pricked without scrolling" {
  (width, height) = each((844, 390), (667, 375))
  tab = open_page()
  tab.resize(width, height)
  for box in tab.bounding_boxes(css(".face, .controls button")) {
    expect box.y + box.height <= F64(height)
  }

  picture = tab.bounding_box(css("#scene"))
  tab.tap("Pin")
  tab.finger_down(css("#scene"), 355.0, 600.0)
  tab.finger_up()
  expect chambers_with(tab, "hole") == [3, 7] and tab.bounding_box(css("#scene")) == picture
}

test "in a laptop's window, the buttons make one row on the first screen" {
  tab = open_page()
  for (width, height) in [(1366, 768), (1366, 650), (1280, 600), (1024, 768)] {
    tab.resize(width, height)
    buttons = tab.bounding_boxes(css("button"))
    expect buttons.all(box => box.y == buttons[0].y and is_on_screen(box, width, height))
    expect not tab.overflows_horizontally(css("button"))
  }
}

// These go from the smallest phone to the widest, and some have lost height to the browser's bars.
const sideways_screens = [(568, 320), (667, 375), (750, 280), (844, 390), (956, 440), (1096, 411)]

test "any phone on its side shows the whole picture, beside eleven buttons that fit a finger" {
  set_time_limit(120s)
  (width, height) = each(sideways_screens)
  tab = open_on_phone(width, height)
  picture = tab.bounding_box(css("#scene"))
  buttons = tab.bounding_boxes(css("button"))
  expect is_on_screen(picture, width, height) and not tab.overflows_horizontally(css("html"))

  // A pointer's place is worked out from the picture's width alone.
  expect (picture.width / picture.height).is_near(12.0 / 7.0, 0.005)
  expect buttons.size == 11 and not tab.overflows_horizontally(css("button"))
  for button in buttons {
    expect is_on_screen(button, width, height) and not button.overlaps(picture)
    expect button.width >= 44.0 and button.height >= 44.0
  }

  tab.tap("Pin")
  point_at_chamber(tab, 12)
  expect tab.bounding_boxes(css("button")) == buttons and tab.bounding_box(css("#scene")) == picture
  expect is_on_screen(tab.bounding_box(css("#reading")), width, height)

  // Chamber 7 has a hole already, and the notice that says so mustn't get in the way.
  click_chamber(tab, 7)
  notice = tab.bounding_box(css(".notice p"))
  expect tab.bounding_boxes(css(".face, .controls button")).all(box => not box.overlaps(notice))
}

test "on its side, a swipe on the floor or on a button reaches the air's figures and the diary" {
  set_time_limit(120s)
  (width, height) = each((844, 390), (667, 375))
  tab = open_on_phone(width, height)
  if each(true, false) {
    swipe_up(tab, css("#scene"), 1120.0, 660.0, 10.0)
  } else {
    swipe_up(tab, "Restart", 20.0, 30.0, 5.0 - tab.bounding_box("Restart").y)
  }

  for box in tab.bounding_boxes(css("#inside, [role=log] li")) {
    expect is_on_screen(box, width, height)
  }

  expect diary_lines(tab).size == 2
}

test "on its side, a finger that's holding something doesn't scroll the page" {
  set_time_limit(120s)
  tab = open_on_phone(844, 390)
  picture = tab.bounding_box(css("#scene"))
  (x, y) = each(spot_of(tab, "gus"), (635.0, 600.0), (70.0, 600.0))
  tab.finger_down(css("#scene"), x, y)
  tab.finger_move(css("#scene"), x, y - 200.0)
  expect tab.count(css("#scene.holding")) == 1 and tab.bounding_box(css("#scene")) == picture
}

test "on its side, a full guest book opens at its start, and a swipe reaches its end" {
  set_time_limit(120s)
  tab = open_on_phone(844, 390)
  for button in ["Pip", "Biscuit", "Hurry"] { tab.tap(button) }
  wait(3s)
  tab.tap("Pip")
  hurry_to_book(tab)
  for (width, height) in [(844, 390), (667, 375), (568, 320)] {
    tab.press("escape")
    tab.resize(width, height)
    expect not tab.overflows_horizontally(css("button", text: "Reviews"))
    wait_out_pause()
    tab.tap("Reviews")
    expect is_on_screen(tab.bounding_box(css("dialog h2")), width, height)
    swipe_up(tab, css("dialog"), 100.0, F64(height) - 50.0, 5.0)
    (last, footer) =
      (tab.bounding_box(css("dialog li:last-child")), tab.bounding_box(css("footer")))
    expect is_on_screen(last, width, height) and is_on_screen(footer, width, height)
    expect not last.overlaps(footer)
  }
}

// These are a laptop, three common phone screens, and the two smallest that the page is made for.
const screens = [(1366, 768), (390, 800), (844, 390), (667, 375), (568, 320), (320, 640)]

test "a weekend's first screen has every button, the day, the tin and twelve readable numbers" {
  set_time_limit(120s)
  tab = open_page()
  for (width, height) in screens {
    tab.resize(width, height)
    buttons = tab.bounding_boxes(css("button"))
    expect tab.count(css(".standing, .how-to")) == 0
    tab.press_in("Weekend", "enter")
    expect buttons.size == 11 and tab.bounding_boxes(css("button")) == buttons
    expect tab.is_visible("Patch the seams, and let them sleep.") and tab.is_visible(css(".how-to"))
    numbers = tab.bounding_boxes(css(".chamber-numbers text"))
    expect numbers.size == 12 and numbers.all(number => number.height >= 12.0)
    boxes = buttons + numbers + tab.bounding_boxes(css("#day, #tin, #score, #time"))
    for index, box in boxes {
      expect is_on_screen(box, width, height)
        and boxes[..index].all(other => not other.overlaps(box))
    }

    for part in ["html", ".standing", ".caption"] {
      expect not tab.overflows_horizontally(css(part))
    }

    tab.press_in("Weekend", "space")
  }
}

test "on every screen, Friday's and Saturday's three buttons are whole, and can be reached" {
  set_time_limit(240s)
  tab = open_weekend()
  for tomorrow in ["Saturday", "Sunday"] {
    hurry_to_book(tab)
    labels: List<Text> = ["Lie in", "On to {tomorrow}", "Top up and go on"]
    expect tab.texts(css("dialog button")) == labels
    for (width, height) in screens {
      tab.click("Lie in")
      tab.resize(width, height)
      wait_out_pause()
      tab.press_in("Reviews", "enter")
      wait_out_pause()
      boxes = tab.bounding_boxes(css("dialog button"))
      for index, box in boxes {
        expect is_on_screen(box, width, height)
          and boxes[..index].all(other => not other.overlaps(box))
        if index > 0 { tab.press("tab") }
        expect tab.is_focused(labels[index])
        tab.hover(labels[index])
        expect tab.texts(css("dialog button:hover")) == [labels[index]]
      }

      expect not tab.overflows_horizontally(css("dialog, dialog button"))
    }

    tab.click("Top up and go on")
    expect standing_of(tab)[0] == "Weekend 1 · {tomorrow}"
    expect 128_400 <= figure(tab, "inside") <= 131_400
  }
}

test "on every screen, Sunday's book opens at its verdict, and the keys reach its end" {
  set_time_limit(240s)
  tab = open_weekend()
  for button in ["On to Saturday", "On to Sunday"] {
    hurry_to_book(tab)
    tab.press_in(button, "enter")
    wait_out_pause()
  }

  // This makes every review a line longer.
  tab.press_in("Pump", "enter")
  hurry_to_book(tab)
  for (width, height) in screens {
    tab.press("escape")
    tab.resize(width, height)
    wait_out_pause()
    tab.press_in("Reviews", "enter")
    for box in tab.bounding_boxes(css(".verdict, dialog button")) {
      expect is_on_screen(box, width, height)
    }

    tab.press("end")
    expect becomes_true(5s, () => {
      last = tab.bounding_box(css("dialog li:last-child"))
      last.y >= 0.0 and last.y + last.height <= tab.bounding_box(css("footer")).y
    })

    expect not tab.overflows_horizontally(css("dialog"))
  }
}

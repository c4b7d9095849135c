import test_tabs { css, wait }
import ../helpers {
  diary_lines, hurry_to_book, hurry_to_seven, is_book_open, open_page, wait_out_pause,
}

with test_tabs

test "the morning's reviews agree with the diary" {
  set_time_limit(120s)
  tab = open_page()
  hurry_to_book(tab)
  expect tab.texts(css("#time")) == ["7:00 am"]
  lines = diary_lines(tab)
  for index, name in ["Gus", "Mabel"] {
    touch =
      lines.last_where(line => line.contains("{name}’s")) else panic("nobody touched the floor")
    turns = lines.count(line => line.ends_with("{name} turns over."))
    expect tab.texts(css("dialog small"))[index]
      == "Met the floor at {touch.cut_text(" {name}").0}, and turned over {turns} times."
  }

  expect tab.texts(css(".stars")) == ["★★☆☆☆", "★☆☆☆☆"]
  expect tab.texts(css("dialog button")) == ["Lie in", "Stay another night"]

  tab.click("Stay another night")
  expect not is_book_open(tab) and diary_lines(tab).size == 2
  expect tab.texts(css("#time")) == ["10:00 pm"]
}

test "an empty guest book says so, and can be put down and picked up again" {
  set_time_limit(120s)
  tab = open_page()
  for button in ["Gus", "Mabel", "Restart"] { tab.click(button) }
  hurry_to_book(tab)
  expect tab.is_visible("Nobody stayed in bed. The sofa gets five stars.")
  tab.click("Lie in")
  wait_out_pause()
  tab.click("Biscuit")
  wait(3s)
  expect not is_book_open(tab)
  expect diary_lines(tab)[0] == "7:00 am “Did everyone sleep well?”"
  tab.click("Reviews")
  expect tab.is_visible("Nobody stayed in bed. The sofa gets five stars.")
}

test "guests who were sent off early still write, and one who comes after seven doesn't" {
  set_time_limit(120s)
  tab = open_page()
  wait(1500ms)
  for button in ["Gus", "Mabel"] { tab.click(button) }
  hurry_to_book(tab)
  book: List<Text> = [
    "Gus Too short a stay to rate I’d hardly got my nightcap on. Never touched the floor. Left at 10:01 pm.",
    "Mabel Too short a stay to rate I’m sure it would have been delightful. Never touched the floor. Left at 10:01 pm.",
  ]
  expect tab.texts(css("dialog li")) == book and tab.count(css(".stars")) == 0
  expect not tab.is_visible("Nobody stayed in bed. The sofa gets five stars.")

  for button in ["Lie in", "Biscuit", "Reviews"] {
    tab.click(button)
    wait_out_pause()
  }

  expect tab.texts(css("dialog li")) == book
  tab.click("Stay another night")
  expect tab.count(css(".sleeper")) == 1 and tab.count(css("#biscuit")) == 1
}

test "the book gives a rating beside a time of leaving, and no such time for someone in bed" {
  set_time_limit(120s)
  tab = open_page()
  tab.click("Hurry")
  wait(5s)
  tab.click("Gus")
  left_at = tab.texts(css("#time"))[0]

  // It's then about half past six.
  wait(29s)
  tab.click("Pip")
  hurry_to_book(tab)
  expect tab.texts(css("dialog h3")) == ["Gus★★★★★", "Mabel★★☆☆☆", "Pip Too short a stay to rate"]
  expect tab.texts(css("dialog .left")) == ["Left at {left_at}."]
  expect tab.texts(css("dialog li"))[0].ends_with("Never touched the floor. Left at {left_at}.")
}

test "a restart just after seven doesn't get the old night's guest book" {
  set_time_limit(120s)
  tab = open_page()
  hurry_to_seven(tab)
  wait(500ms)
  expect tab.texts(css("#time")) == ["7:00 am"]
  tab.click("Restart")
  wait(3s)
  expect not is_book_open(tab)
}

test "someone who hurried the night by keyboard keeps their place, before and after the guest book" {
  set_time_limit(120s)
  tab = open_page()
  tab.press_in("Hurry", "enter")
  hurry_to_book(tab)
  tab.press("escape")
  expect tab.is_focused("Reviews") and tab.attribute("Reviews", "aria-pressed") is none
  wait_out_pause()
  tab.press("enter")
  wait_out_pause()
  tab.press_in("Stay another night", "enter")
  expect tab.is_focused("Hurry") and tab.attribute("Hurry", "aria-pressed") == "false"
}

test "every kind of control keeps the focus through seven o'clock and a new night" {
  set_time_limit(120s)
  control = each("Chamber", css("#gus"), "Pin", "Pip", "Pump", "Hurry", "Restart")
  tab = open_page()
  tab.click("Hurry")
  tab.focus(control)
  hurry_to_book(tab)
  tab.press_in("Stay another night", "enter")
  expect tab.is_focused(control)
}

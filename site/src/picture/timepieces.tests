import test_tabs { css, wait }
import ../helpers { figure, numbers_in, open_page }

with test_tabs

test "the clock gains a minute each second, or fifteen when it's hurried" {
  tab = open_page()
  expect tab.texts(css("#time")) == ["10:00 pm"]
  wait(3500ms)
  expect tab.texts(css("#time")) == ["10:03 pm"]
  tab.click("Hurry")
  wait(10s)
  expect tab.texts(css("#time")) == ["12:33 am"]
  expect numbers_in(tab, "#hour-hand", "transform")[0].is_near(16.75, 0.25)
  expect numbers_in(tab, "#minute-hand", "transform")[0].is_near(201.0, 3.0)

  tab.click(css("#clock"))
  wait(2s)
  expect tab.texts(css("#time")) == ["12:35 am"]
    and tab.attribute("Hurry", "aria-pressed") == "false"
}

test "in free play a hurried night takes 36 seconds, whoever comes or goes" {
  set_time_limit(120s)
  tab = open_page()
  tab.click("Hurry")
  for guest in ["Pip", "Gus"] {
    wait(10s)
    tab.click(guest)
  }

  wait(15500ms)
  expect tab.texts(css("#time"))[0].starts_with("6:5")
  wait(1s)
  expect tab.texts(css("#time")) == ["7:00 am"]
}

test "the night waits while its tab is hidden" {
  tab = open_page()
  wait(1s)
  tab.hide()
  wait(5m)
  tab.show()
  wait(500ms)
  expect tab.texts(css("#time")) == ["10:01 pm"]
}

test "a new night has the same guests, on a full bed" {
  tab = open_page()
  tab.click("Pip")
  tab.click("Gus")
  tab.click("Hurry")
  wait(5s)
  tab.click("Restart")
  expect tab.texts(css("#time")) == ["10:00 pm"]
    and tab.attribute("Hurry", "aria-pressed") == "false"
  expect figure(tab, "inside") == 128_400 and figure(tab, "escaped") == 0
  expect tab.count(css("#mabel, #pip")) == 2 and tab.count(css(".sleeper")) == 2
}

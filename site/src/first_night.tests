// README.md walks a newcomer through these steps, so keep the two alike.
import test_tabs { css, wait }
import ./helpers {
  chambers_with, click_chamber, diary_lines, figure, gap_under, hurry_to_book, open_page, spot_of,
}

with test_tabs

test "a first night goes as README.md says, for a quick reader and for a slow one" {
  set_time_limit(240s)
  reading = each(1s, 10s, 30s)
  tab = open_page()
  wait(reading)
  tab.click("Restart")
  expect tab.texts(css("#time")) == ["10:00 pm"] and tab.count(css(".snore")) == 2
  expect chambers_with(tab, "hole") == [7] and tab.texts(css(".jet")) == ["psss"]
  wait(reading)

  tab.click("Patch")
  click_chamber(tab, 7)
  expect tab.count(css(".jet")) == 0 and diary_lines(tab)[0].ends_with("Chamber 7 is patched.")
  escaped = figure(tab, "escaped")
  wait(reading)
  expect escaped > 0 and figure(tab, "escaped") == escaped

  tab.click("Hand")
  (gus, mabel) = (gap_under(tab, "gus"), gap_under(tab, "mabel"))
  click_chamber(tab, 7)
  wait(600ms)
  expect tab.count(css("#fist")) == 1
  expect gap_under(tab, "gus") > gus + 10.0 and gap_under(tab, "mabel") > mabel + 10.0
  wait(reading)

  hurry_to_book(tab)
  expect tab.texts(css("dialog h3")) == ["Gus★★★★★", "Mabel★★★★★"]
  expect tab.texts(css("dialog q"))[0] == "Slept like a log. Where can I buy one?"

  tab.click("Stay another night")
  wait(reading)
  hurry_to_book(tab)
  expect spot_of(tab, "mabel").0 - spot_of(tab, "gus").0 < 150.0
  expect tab.texts(css("dialog q"))[0] == "You have a beautiful floor. I got to know it well."
}

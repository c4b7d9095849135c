import test_tabs { BrowserTab, css, wait }
import ./helpers { figure, open_page, point }

with test_tabs

fn open_weekend() -> BrowserTab {
  tab = open_page()
  tab.click("Weekend")
  tab
}

fn diary_lines(tab: BrowserTab) -> List<Text> { tab.texts(css("[role=log] li")) }

test "Weekend starts a whole mattress with Gus and Mabel, and Restart goes back to it" {
  tab = open_page()
  expect tab.attribute("Weekend", "aria-pressed") == "false"
  for button in ["Gus", "Pip"] { tab.click(button) }
  for button in ["Weekend", "Restart"] {
    tab.click(button)
    expect tab.attribute("Weekend", "aria-pressed") == "true"
    expect tab.count(css(".sleeper")) == 2 and tab.count(css("#gus, #mabel")) == 2
    expect figure(tab, "inside") == 128_400 and tab.count(css(".hole")) == 0
    tab.click("Hurry")
    wait(3s)
    expect diary_lines(tab) == ["10:20 pm A seam gives way in chamber 4.", "10:00 pm Lights out."]
    expect tab.count(css("#hole-3")) == 1 and tab.attribute("Hurry", "aria-pressed") == "false"
  }
}

test "in a weekend, neither the guests' buttons nor the basket changes who is in bed" {
  tab = open_weekend()
  expect Guest.all.all(guest => tab.is_disabled(guest.title))
  point(tab, 1112.0, 510.0)
  tab.pointer_down()
  tab.pointer_up()
  expect tab.count(css(".sleeper")) == 2 and tab.count(css("#waiting-dog")) == 1
  tab.click("Weekend")
  expect Guest.all.all(guest => tab.is_enabled(guest.title))
}

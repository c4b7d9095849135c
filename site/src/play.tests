import test_tabs { BrowserTab, css, wait }
import ./helpers { figure, open_page, point }

with test_tabs

fn open_weekend() -> BrowserTab {
  tab = open_page()
  tab.click("Weekend")
  tab
}

fn diary_lines(tab: BrowserTab) -> List<Text> { tab.texts(css("[role=log] li")) }

// Uses a tool by the keys. Chambers are numbered from 1 here, as they are in the diary.
fn use_tool(tab: BrowserTab, tool: Str, chamber: Int) {
  tab.press_in(tool, "enter")
  tab.press_in("Chamber", "home")
  for _ in 1..chamber { tab.press("right") }
  tab.press("space")
}

test "Weekend starts a whole mattress with Gus and Mabel, and Restart goes back to it" {
  tab = open_page()
  expect tab.attribute("Weekend", "aria-pressed") == "false"
  for button in ["Gus", "Pip"] { tab.click(button) }
  for button in ["Weekend", "Restart"] {
    tab.click(button)
    expect tab.attribute("Weekend", "aria-pressed") == "true"
    expect tab.count(css(".sleeper")) == 2 and tab.count(css("#gus, #mabel")) == 2
    expect figure(tab, "inside") == 128_400 and tab.count(css(".hole")) == 0
    tab.click("Hurry")
    wait(3s)
    expect diary_lines(tab) == ["10:20 pm A seam gives way in chamber 4.", "10:00 pm Lights out."]
    expect tab.count(css("#hole-3")) == 1 and tab.attribute("Hurry", "aria-pressed") == "false"
  }
}

test "in a weekend, neither the guests' buttons nor the basket changes who is in bed" {
  tab = open_weekend()
  expect Guest.all.all(guest => tab.is_disabled(guest.title))
  point(tab, 1112.0, 510.0)
  tab.pointer_down()
  tab.pointer_up()
  expect tab.count(css(".sleeper")) == 2 and tab.count(css("#waiting-dog")) == 1
  tab.click("Weekend")
  expect Guest.all.all(guest => tab.is_enabled(guest.title))
}

test "an empty tin says so, but only to someone who tries to patch a hole" {
  tab = open_weekend()
  for chamber in 1..=4 { use_tool(tab, "Pin", chamber) }
  for chamber in [1, 2, 3, 9] { use_tool(tab, "Patch", chamber) }
  expect tab.is_visible("Chamber 9 has no hole to patch.")
    and not tab.is_visible("The tin is empty.")
  use_tool(tab, "Patch", 4)
  expect tab.is_visible("The tin is empty.") and tab.count(css("#hole-3")) == 1
}

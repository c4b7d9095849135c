import test_tabs { wait }
import ../helpers { click_chamber, diary_lines, open_page, point, spot_of }

with test_tabs

test "the diary lists what was done, with the newest first, and leaves out what had no effect" {
  tab = open_page()
  wait(1500ms)
  tab.click("Biscuit")
  tab.click("Pin")
  click_chamber(tab, 1)
  click_chamber(tab, 1)
  wait(1s)
  tab.click("Patch")
  click_chamber(tab, 7)
  click_chamber(tab, 7)
  tab.click("Mabel")
  expect diary_lines(tab) == [
    "10:02 pm Mabel leaves for the sofa.",
    "10:02 pm Chamber 7 is patched.",
    "10:01 pm Chamber 1 springs a leak.",
    "10:01 pm Biscuit flops onto the bed.",
    "10:00 pm Chamber 7 springs a leak.",
    "10:00 pm Lights out.",
  ]
}

test "a turn comes after the touch that caused it" {
  tab = open_page()
  (x, y) = spot_of(tab, "mabel")
  point(tab, x, y)
  tab.pointer_down()
  point(tab, x, 690.0)
  wait(3s)
  expect diary_lines(tab)[..3] == [
    "10:02 pm Mabel’s shoulder finds the floor.",
    "10:02 pm Mabel turns over.",
    "10:00 pm Mabel’s hip finds the floor.",
  ]
}

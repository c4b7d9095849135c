import test_tabs { BrowserTab, css, wait }
import ../helpers { figure, numbers_in, open_page }

with test_tabs

data Reading { units: Int, pressure: Int }

// Goes along the chambers without letting any time pass, and reads each one's caption.
fn read_chambers(tab: BrowserTab) -> List<Reading> {
  tab.press_in("Chamber", "home")
  var readings = List<Reading>()
  for number in 1..=12 {
    caption = tab.texts(css("#reading"))[0].replace(",", "")
    expect caption.starts_with("Chamber {number}:")
    numbers = caption.words().list().filter_map(word => word.to_int())
    readings.push(Reading { units: numbers[0], pressure: numbers[1] })
    tab.press("right")
  }

  readings
}

fn lightness(tab: BrowserTab, index: Int) -> F64 {
  fill = tab.attribute(css("#chamber-{index} .face"), "fill") else ""
  (colors.parse(fill) else panic("that isn't a color")).to_oklab().0
}

test "in the middle of a commotion, the captions, ledger, dots, colors and arrows all agree" {
  tab = open_page()
  tab.click("Pip")
  wait(400ms)
  tab.click("Pump")
  wait(200ms)
  readings = read_chambers(tab)
  expect readings.sum(reading => reading.units) == figure(tab, "inside")
  expect figure(tab, "inside") == figure(tab, "pumped") - figure(tab, "escaped")
  for index, reading in readings {
    // Each dot is three numbers in the path.
    expect numbers_in(tab, "#chamber-{index} .dots", "d").size == 3 * (reading.units / 500)
  }

  expect tab.count(css(".leftward")) > 0 and tab.count(css(".rightward")) > 0
  for index in 0..11 {
    drop = readings[index].pressure - readings[index + 1].pressure

    // An arrow shows the air that last moved, and a neighbor may have undone a small drop since.
    if drop.abs() < 30 { continue }
    expect tab.count(css("#opening-{index} .{if drop > 0 { "rightward" } else { "leftward" }}"))
      == 1
    expect (numbers_in(tab, "#opening-{index} path", "transform")[0] > 0.0) == (drop > 0)
    expect (lightness(tab, index) > lightness(tab, index + 1)) == (drop > 0)
  }
}

test "each chamber has its number under it" {
  tab = open_page()
  expect tab.texts(css(".chamber-numbers text")) == List.filled_by(12, index => "{index + 1}")
  faces = tab.bounding_boxes(css(".face"))
  for index, number in tab.bounding_boxes(css(".chamber-numbers text")) {
    face = faces[index]
    expect face.x < number.x and number.x + number.width < face.x + face.width
    expect number.y >= face.y + face.height
  }
}

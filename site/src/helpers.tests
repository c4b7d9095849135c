// Steps and readings that the page tests share. Places are in the picture's own units.
import test_tabs { BoundingBox, BrowserTab, css, open_blank_tab, open_tab, wait }

// The night runs in fixed ticks, so a low frame rate only makes the tests quicker.
pub fn open_page() -> BrowserTab {
  tab = open_tab("/")
  tab.set_frame_rate(5)
  tab
}

pub fn open_on_phone(width: Int, height: Int) -> BrowserTab {
  tab = open_blank_tab()
  tab.add_touch_screen()
  tab.resize(width, height)
  tab.visit("/")
  tab.set_frame_rate(5)
  tab
}

pub fn open_weekend() -> BrowserTab {
  tab = open_page()
  tab.click("Weekend")
  tab
}

pub fn point(tab: BrowserTab, x: F64, y: F64) { tab.point_at(css("#scene"), x, y) }

// The page tests count chambers from 1, as the page does for a person.
pub type ChamberNumber = Int where 1 <= it <= 12

// The selector of a chamber's "hole", "patch" or "strain", or of the "chamber" itself. Ids count
// from 0, as the code does.
pub fn selector_of(part: Str, chamber: ChamberNumber) -> Text { "#{part}-{chamber - 1}" }

pub fn chambers_with(tab: BrowserTab, part: Str) -> List<Int> {
  List
    .filled_by(12, index => index + 1)
    .filter(chamber => tab.count(css(selector_of(part, chamber))) > 0)
}

// How far across the picture a chamber's middle is.
pub fn chamber_x(chamber: ChamberNumber) -> F64 { 145.0 + 70.0 * F64(chamber) }

pub fn point_at_chamber(tab: BrowserTab, chamber: ChamberNumber) {
  point(tab, chamber_x(chamber), 636.0)
}

pub fn numbers_in(tab: BrowserTab, selector: Str, attribute: Str) -> List<F64> {
  text = tab.attribute(css(selector), attribute) else panic("there's no such attribute")
  text.replace("(", " ").replace(")", " ").words().list().filter_map(word => word.to_float())
}

// How far above the floor a chamber's outline reaches.
pub fn chamber_height(tab: BrowserTab, chamber: ChamberNumber) -> F64 {
  numbers = numbers_in(tab, "{selector_of("chamber", chamber)} .face", "d")
  640.0 - (numbers.chunks(2).map(pair => pair[1]).min() else panic("the outline is empty"))
}

// The center of a sleeper's nearest end.
pub fn spot_of(tab: BrowserTab, name: Str) -> (F64, F64) {
  numbers = numbers_in(tab, "#{name} .body", "transform")
  (numbers[0], numbers[1])
}

// The gap that's drawn between a sleeper and the floor.
pub fn gap_under(tab: BrowserTab, name: Str) -> F64 {
  640.0 - spot_of(tab, name).1 - numbers_in(tab, "#{name} .outline", "r")[0]
}

// One of the ledger's figures: "pumped", "escaped" or "inside".
pub fn figure(tab: BrowserTab, line: Str) -> Int {
  tab.texts(css("#{line}"))[0].replace(",", "").to_int() else panic("that isn't a whole number")
}

pub fn click_chamber(tab: BrowserTab, chamber: ChamberNumber) {
  point_at_chamber(tab, chamber)
  click_here(tab)
}

pub fn is_on_screen(box: BoundingBox, width: Int, height: Int) -> Bool {
  0.0 <= box.x <= F64(width) - box.width and 0.0 <= box.y <= F64(height) - box.height
}

pub fn swipe_up(tab: BrowserTab, target: Str, x: F64, from_y: F64, to_y: F64) {
  tab.finger_down(target, x, from_y)
  tab.finger_move(target, x, to_y)
  tab.finger_up()
}

pub fn diary_lines(tab: BrowserTab) -> List<Text> { tab.texts(css("[role=log] li")) }

// Uses a tool by the keys.
pub fn use_tool(tab: BrowserTab, tool: Str, chamber: ChamberNumber) {
  tab.press_in(tool, "enter")
  tab.press_in("Chamber", "home")
  for _ in 1..chamber { tab.press("right") }
  tab.press("space")
}

// Hurries until something ends the hurry, and returns the diary's line about it.
pub fn next_mishap(tab: BrowserTab) -> Text {
  tab.press_in("Hurry", "enter")
  while is_hurried(tab) { wait(200ms) }
  diary_lines(tab)[0]
}

fn is_hurried(tab: BrowserTab) -> Bool { tab.count(css("[aria-pressed=true]", text: "Hurry")) == 1 }

pub fn is_book_open(tab: BrowserTab) -> Bool { tab.count(css("dialog")) == 1 }

// This is how a test ends a night. One that needs to stop on the way takes these steps itself.
pub fn hurry_to_book(tab: BrowserTab) {
  hurry_to_seven(tab)
  wait_for_book(tab)
  wait_out_pause()
}

// Returns within a frame of seven, while the book is still shut. It presses Hurry only when that's
// off, as it is after a seam, so it leaves the focus alone on a night that's hurried already.
pub fn hurry_to_seven(tab: BrowserTab) {
  loop {
    time = tab.texts(css("#time"))[0]
    if time == "7:00 am" { return }
    if not is_hurried(tab) { tab.press_in("Hurry", "enter") }

    // Each look is slow in Chromium, so only the last hour goes a frame at a time.
    wait(if time.starts_with("6:") { 200ms } else { 1s })
  }
}

// Returns within a tenth of a second of the book's opening by itself.
pub fn wait_for_book(tab: BrowserTab) {
  while not is_book_open(tab) { wait(100ms) }
}

// Presses are ignored for this long after the book opens or closes.
pub fn wait_out_pause() { wait(750ms) }

pub fn standing_of(tab: BrowserTab) -> List<Text> { tab.texts(css(".standing p")) }

// These places are in pixels from the window's top left corner, and stay put whatever is drawn
// there.
pub fn middle_of(tab: BrowserTab, target: Str) -> (F64, F64) {
  box = tab.bounding_box(target)
  (box.x + box.width / 2.0, box.y + box.height / 2.0)
}

pub fn point_in_window(tab: BrowserTab, place: (F64, F64)) {
  (layer, x, y) = in_top_layer(tab, place)
  tab.point_at(layer, x, y)
}

pub fn finger_down_in_window(tab: BrowserTab, place: (F64, F64)) {
  (layer, x, y) = in_top_layer(tab, place)
  tab.finger_down(layer, x, y)
}

pub fn tap_in_window(tab: BrowserTab, place: (F64, F64)) {
  finger_down_in_window(tab, place)
  tab.finger_up()
}

// A step needs a target, and nothing behind the book can be one.
fn in_top_layer(tab: BrowserTab, place: (F64, F64)) -> (Text, F64, F64) {
  layer = css(if is_book_open(tab) { "dialog" } else { "html" })
  box = tab.bounding_box(layer)
  (layer, place.0 - box.x, place.1 - box.y)
}

pub fn click_here(tab: BrowserTab) {
  tab.pointer_down()
  tab.pointer_up()
}

// The mouse stays where it is in the window.
pub fn scroll_to(tab: BrowserTab, top: F64) {
  tab.scroll_by(css("html"), 0.0, top + tab.bounding_box(css("html")).y)
}

// The hand pump. It blows on the way down, and is drawn back up for the next stroke.
import math { pi }

const down_ticks = 18
const stroke_ticks = 2 * down_ticks

pub type Pump { ticks_left: Int = 0, pub is_held: Bool = false }

pub fn Pump.new() -> Pump { Pump {} }

// One stroke may wait behind another, so a quick second click counts but a flurry doesn't run on.
pub fn Pump.ask_for_stroke(edit self) {
  if @ticks_left <= stroke_ticks { @ticks_left += stroke_ticks }
}

pub fn Pump.tick(edit self) {
  if @ticks_left > 0 { @ticks_left -= 1 }
  if @ticks_left == 0 and @is_held { @ask_for_stroke() }
}

pub fn Pump.is_blowing(self) -> Bool { @ticks_left % stroke_ticks >= down_ticks }

// How far down the handle is, from 0 to 1.
pub fn Pump.plunge(self) -> F64 {
  (1.0 - (pi * F64(@ticks_left) / F64(down_ticks)).cos()) / 2.0
}

test "a click is one stroke, and any flurry of clicks is two" {
  var pump = Pump(), blowing_ticks = 0
  (clicks, strokes) = each((0, 0), (1, 1), (2, 2), (9, 2))
  for _ in 0..clicks { pump.ask_for_stroke() }
  for _ in 0..600 {
    pump.tick()
    if pump.is_blowing() { blowing_ticks += 1 }
  }

  expect blowing_ticks == 18 * strokes
}

// Everything in the room that moves. A night goes forward in fixed ticks, so it plays out the same
// way on any screen.
import ./hand { Hand }
import ./mattress { Mattress }

pub const ticks_per_second = 60
const steps_per_tick = 8

pub type Night {
  pub readonly bed: Mattress,
  pub readonly hand: Hand? = none,
  pub readonly ticks: Int = 0,
}

pub fn Night.new() -> Night {
  var night = Night { bed: Mattress() }
  night.step()
  night
}

// How long the person has been watching.
pub fn Night.real_seconds(self) -> F64 { F64(@ticks) / F64(ticks_per_second) }

pub fn Night.press(edit self, x: F64) { @hand = Hand(x, @bed) }

pub fn Night.slide_hand(edit self, x: F64) {
  if edit @hand is some(hand) { hand.target_x = x }
}

pub fn Night.let_go(edit self) {
  if edit @hand is some(hand) { hand.let_go() }
}

pub fn Night.tick(edit self) {
  @ticks += 1
  for _ in 0..steps_per_tick { @step() }
}

fn Night.step(edit self) {
  if edit @hand is some(hand) {
    hand.step(edit @bed)
    if hand.has_left() { @hand = none }
  }

  @bed.step()
}

fn hovering(guest: Guest, clearance: F64) -> Sleeper {
  var sleeper = Sleeper(guest)
  sleeper.body.position.y = guest.radius + clearance
  sleeper
}

test "a turn swings steadily from the old side to the new one, however the sleeper leans" {
  var sleeper = hovering(each(Guest.all), 0.0), bed = Mattress()
  first = sleeper.facing()
  for _ in 0..101 { _ = sleeper.pass_second() }
  expect sleeper.rest.turns == 1 and sleeper.facing() == first

  lean = each(-0.6, 0.0, 0.6)
  for _ in 0..480 {
    before = sleeper.facing()
    sleeper.step(edit bed)
    sleeper.lean = lean
    expect 0.0 <= (before - sleeper.facing()) * first < 0.02
  }

  expect sleeper.facing() == -first
}

test "after their first turn, each guest lies on the floor for as long as their patience lasts" {
  (guest, minutes) = each((Guest.gus, 41), (:mabel, 33), (:pip, 57), (:biscuit, 74))
  var sleeper = hovering(guest, 1.0)
  for _ in 0..101 { _ = sleeper.pass_second() }

  // They're on their way up, so this isn't a new touch until they've landed.
  expect sleeper.pass_second() is none
  sleeper.body.velocity.y = 0.0
  expect sleeper.pass_second() == :touched_floor
  for _ in 1..minutes * 60 { expect sleeper.pass_second() is none }
  expect sleeper.pass_second() == :turned_over
}

fn Night.run(edit self, seconds: Int) {
  for _ in 0..seconds * ticks_per_second { @tick() }
}

fn Night.sleeper(self, guest: Guest) -> Sleeper {
  @sleepers.first_where(sleeper => sleeper.guest == guest) else panic("they aren't in bed")
}

fn Night.clearance(self, guest: Guest) -> F64 { @sleeper(guest).body.clearance() }
fn Night.x(self, guest: Guest) -> F64 { @sleeper(guest).body.position.x }

test "on a firm bed, sleepers stay where they were put, and the heavier lies lower" {
  var night = Night([:gus, :mabel])
  night.run(20)
  expect night.x(:gus).is_near(185.0, 8.0) and night.x(:mabel).is_near(665.0, 8.0)
  expect 100.0 < night.clearance(:gus) < night.clearance(:mabel) < 160.0
}

test "Gus's arrival lifts Mabel" {
  var night = Night([:mabel])
  alone = night.clearance(:mabel)
  night.drop_in(:gus)
  night.run(3)
  expect night.clearance(:mabel) > alone + 5.0
}

test "a press between two sleepers lifts them both" {
  var night = Night([:gus, :mabel])
  (gus, mabel) = (night.clearance(:gus), night.clearance(:mabel))
  night.press(430.0)
  night.run(1)
  expect night.clearance(:gus) > gus + 15.0 and night.clearance(:mabel) > mabel + 15.0
}

test "nobody is in bed twice, or inside anyone else" {
  var night = Night(Guest.all)
  night.drop_in(:pip)
  night.press(420.0)
  night.run(6)
  expect night.sleepers.size == 4
  for later, a in night.sleepers {
    for b in night.sleepers[..later] {
      expect (a.body.position - b.body.position).length() > a.body.radius + b.body.radius - 15.0
    }
  }
}

test "one hole anywhere rolls a couple into the middle and onto the floor, and folds the bed around them" {
  var night = Night([:gus, :mabel])
  _ = night.prick(each(0..air.chamber_count))
  night.toggle_hurry()
  night.run(28)
  expect night.time == 7 * 3600
  expect night.x(:mabel) - night.x(:gus) <= 78.0 + 66.0 + 2.0
  expect ((night.x(:mabel) + night.x(:gus)) / 2.0).is_near(420.0, 105.0)
  expect night.sleepers.all(
    sleeper => sleeper.body.clearance() < 1.0 or sleeper.seconds_since_turn < 1.0
  )
  expect night.bed.height_at(30.0) > 70.0 and night.bed.height_at(810.0) > 70.0
}

test "the clock stops at seven, and can't be hurried after that" {
  var night = Night([])
  night.tick()
  night.toggle_hurry()
  night.run(37)
  expect night.time == 9 * 3600 and not night.is_hurried
  night.toggle_hurry()
  expect not night.is_hurried
}

test "nobody turns over on a bed that holds its air" {
  var night = Night(Guest.all)
  night.toggle_hurry()
  night.run(36)
  expect night.is_over() and night.bed.air.inside() == 128_400
  expect night.sleepers.all(sleeper => sleeper.rest.touches == 0 and sleeper.rest.turns == 0)
}

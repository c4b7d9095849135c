import vectors

fn Night.run(edit self, seconds: Int) {
  for _ in 0..seconds * ticks_per_second { @tick() }
}

fn Night.sleeper(self, guest: Guest) -> Sleeper {
  @sleepers.first_where(sleeper => sleeper.guest == guest) else panic("they aren't in bed")
}

fn Night.clearance(self, guest: Guest) -> F64 { @sleeper(guest).body.clearance() }
fn Night.x(self, guest: Guest) -> F64 { @sleeper(guest).body.position.x }

pub fn run_until(edit played: Night, time: Time) {
  while played.time < time { played.tick() }
}

pub fn diary_of(played: Night) -> List<Text> {
  played.diary.map(entry => "{hours.clock_text(entry.time)} {diary.sentence(entry.happening)}")
}

test "on a firm bed, sleepers stay where they were put, and the heavier lies lower" {
  var night = Night([:gus, :mabel])
  night.run(20)
  expect night.x(:gus).is_near(185.0, 8.0) and night.x(:mabel).is_near(665.0, 8.0)
  expect 100.0 < night.clearance(:gus) < night.clearance(:mabel) < 160.0
}

test "Gus's arrival lifts Mabel" {
  var night = Night([:mabel])
  alone = night.clearance(:mabel)
  night.drop_in(:gus)
  night.run(3)
  expect night.clearance(:mabel) > alone + 5.0
}

test "a press between two sleepers lifts them both" {
  var night = Night([:gus, :mabel])
  (gus, mabel) = (night.clearance(:gus), night.clearance(:mabel))
  night.press(430.0)
  night.run(1)
  expect night.clearance(:gus) > gus + 15.0 and night.clearance(:mabel) > mabel + 15.0
}

fn Night.mean_height(self, chamber: Int) -> F64 {
  @bed.points[4 * chamber..4 * chamber + 4].sum(point => point.height) / 4.0
}

fn Night.is_lowest(self, chamber: Int) -> Bool {
  every other in 0..12 {
    other == chamber or @mean_height(chamber) < @mean_height(other)
  }
}

test "on an empty, full bed, a chamber goes lowest wherever on it the hand comes down" {
  (chamber, across) = (each(0..12), each(35.0, 0.0, 10.0, 20.0, 50.0, 60.0, 69.9))
  var night = Night([])
  night.press(70.0 * F64(chamber) + across)
  night.run(2)
  expect night.is_lowest(chamber)
}

type Place = Int where -100 <= it <= 940

test "so does the chamber that the hand slides to, or the end one if it slides past" (
  from: Place,
  to: Place,
) {
  var night = Night([])
  night.press(F64(from))
  night.run(1)
  night.drag(vectors.vec2(F64(to - from), 0.0))
  night.run(3)
  expect night.is_lowest((to / 70).clamp(0, 11))
}

fn Night.expect_space_to_follow_shape(self) {
  for index, chamber in @bed.air.chambers {
    expect F64(chamber.space).is_near(10_000.0 * @mean_height(index) / 160.0, 0.500001)
  }
}

test "beside a press, where a chamber slopes steeply, its space follows all of its shape" {
  var night = Night([])
  night.press(mattress.chamber_middle(5))
  night.run(2)
  night.expect_space_to_follow_shape()
  expect night.bed.air.chambers[6].space == 5145
}

test "nobody is in bed twice, or inside anyone else" {
  var night = Night(Guest.all)
  night.drop_in(:pip)
  night.press(420.0)
  night.run(6)
  expect night.sleepers.size == 4
  for later, a in night.sleepers {
    for b in night.sleepers[..later] {
      expect (a.body.position - b.body.position).length() > a.body.radius + b.body.radius - 15.0
    }
  }
}

test "one hole anywhere rolls a couple into the middle and onto the floor, and folds the bed around them" {
  var night = Night([:gus, :mabel])
  _ = night.prick(each(0..air.chamber_count))
  night.toggle_hurry()
  night.run(28)
  expect night.time == 7 * 3600
  expect night.x(:mabel) - night.x(:gus) <= 78.0 + 66.0 + 2.0
  expect ((night.x(:mabel) + night.x(:gus)) / 2.0).is_near(420.0, 105.0)
  expect night.sleepers.all(
    sleeper => sleeper.body.clearance() < 1.0 or sleeper.seconds_since_turn < 1.0
  )
  expect night.bed.height_at(30.0) > 70.0 and night.bed.height_at(810.0) > 70.0
}

test "the clock stops at seven, and can't be hurried after that" {
  var night = Night([])
  night.tick()
  night.toggle_hurry()
  night.run(37)
  expect night.time == 9 * 3600 and not night.is_hurried
  night.toggle_hurry()
  expect not night.is_hurried
}

test "nobody turns over on a bed that holds its air" {
  var night = Night(Guest.all)
  night.toggle_hurry()
  night.run(36)
  expect night.is_over() and night.bed.air.inside() == 128_400
  expect night.sleepers.all(sleeper => sleeper.rest.touches == 0 and sleeper.rest.turns == 0)
}

// These reach well past the edges of the picture, as a pointer can.
type Distance = Int where -2000 <= it <= 2000
type Pause = Int where 0 <= it <= 90

type Meddling =
  | drop_in(Guest)
  | send_off(Guest)
  | press(ChamberIndex)
  | pick_up(Guest)
  | pin_down(Guest)
  | drag(Distance, Distance)
  | let_go
  | hold_pump
  | prick(ChamberIndex)
  | patch(ChamberIndex)
  | hurry

fn Night.meddle(edit self, meddling: Meddling) {
  match meddling {
    :drop_in(guest) => @drop_in(guest)
    :send_off(guest) => @send_off(guest)
    :press(chamber) => @press(mattress.chamber_middle(chamber))
    :pick_up(guest) => @pick_up(guest)
    :pin_down(guest) => {
      @pick_up(guest)
      @drag(vectors.vec2(0.0, -300.0))
    }
    :drag(x, y) => @drag(vectors.vec2(F64(x), F64(y)))
    :let_go => @let_go()
    :hold_pump => @hold_pump()
    :prick(chamber) => _ = @prick(chamber)
    :patch(chamber) => _ = @patch(chamber)
    :hurry => @toggle_hurry()
  }
}

fn Night.checked_tick(edit self) {
  (before, rests) = (@bed.air, @sleepers.map(sleeper => sleeper.rest))
  (start, entry_count) = (@time, @diary.size)
  @tick()
  news = @diary[entry_count..]
  expect news.all(entry => start < entry.time <= @time)
  expect news.all(entry => (entry.time == 9 * 3600) == (entry.happening == :morning))
  expect @is_over() == (@diary.last()?.happening == :morning)
  if not @pump.is_blowing() { expect @bed.air.pumped == before.pumped }
  if before.chambers.all(chamber => chamber.seal != :holed) {
    expect @bed.air.escaped == before.escaped
  }

  expect @bed.points.all(point => 0.0 <= point.height <= 320.0)
  @expect_space_to_follow_shape()
  for index, sleeper in @sleepers {
    (x, y) = (sleeper.body.position.x, sleeper.body.position.y)
    expect sleeper.guest.radius <= x <= 840.0 - sleeper.guest.radius
    expect sleeper.guest.radius <= y < 640.0
    has_turned = sleeper.rest.side != rests[index].side
    if has_turned { expect y <= sleeper.guest.radius + 1.0 }

    // The diary tells of each turn and touch, and of no others.
    turns = news.count(entry => entry.happening == :turned_over(sleeper.guest))
    touches =
      news.count(entry => entry.happening is :touched_floor(who, _) and who == sleeper.guest)
    expect turns == if has_turned { 1 } else { 0 }
    expect touches == sleeper.rest.touches - rests[index].touches
  }
}

test "no meddling breaks a rule, shakes the bed apart or loses a sleeper" (
  steps: List<(Meddling, Pause)>,
) {
  var night = Night([:gus, :biscuit])
  for (meddling, pause) in steps {
    night.meddle(meddling)
    for _ in 0..pause { night.checked_tick() }
  }
}

// On a full bed, meddling seldom lasts until anyone turns, and never until morning.
test "nor does meddling just before dawn, on a bed that has gone flat" (
  steps: List<(Meddling, Pause)>,
) {
  var night = Night([:gus, :biscuit])
  mattress.let_all_air_out(edit night.bed)
  night.time = hours.morning - 240
  for (meddling, pause) in steps {
    night.meddle(meddling)
    for _ in 0..pause { night.checked_tick() }
  }

  while not night.is_over() { night.checked_tick() }
}

test "over a whole night, the diary gives each guest's every turn a touch of its own" {
  var night = Night(Guest.all)
  _ = night.prick(6)
  if each(false, true) { night.toggle_hurry() }
  while not night.is_over() { night.checked_tick() }
  for guest in Guest.all {
    var has_touched = false
    for entry in night.diary {
      if entry.happening is :touched_floor(who, _) and who == guest { has_touched = true }
      if entry.happening == :turned_over(guest) { expect replace(edit has_touched, false) }
    }

    expect night.sleeper(guest).rest.turns > 0
  }

  expect night.reviews.map(review => (review.guest, review.turns))
    == night.sleepers.map(sleeper => (sleeper.guest, sleeper.rest.turns))
}

test "left alone, the opening night puts Gus on the floor at 1:09 and Mabel at 1:54" {
  var night = Night([:gus, :mabel])
  _ = night.prick(6)
  run_until(edit night, hours.morning)
  expect (night.bed.air.pumped, night.bed.air.escaped) == (128_400, 92_878)
  expect night.bed.air.inside() == 35_522
  expect night.reviews.map(review => (review.guest, review.stars())) == [(:gus, 1), (:mabel, 1)]
  expect night.reviews.map(review => review.summary()) == [
    "Met the floor at 1:09 am, and turned over 9 times.",
    "Met the floor at 1:54 am, and turned over 9 times.",
  ]
}

test "on twelve holes, each of Biscuit's four parts finds the floor, and then his belly again" {
  var night = Night([:biscuit])
  for chamber in 0..air.chamber_count { expect night.prick(chamber) }
  run_until(edit night, hours.morning)
  expect diary_of(night).filter(line => line.ends_with("finds the floor."))[..5] == [
    "10:37 pm Biscuit’s belly finds the floor.",
    "10:39 pm Biscuit’s tail finds the floor.",
    "11:53 pm Biscuit’s chin finds the floor.",
    "1:07 am Biscuit’s paw finds the floor.",
    "2:22 am Biscuit’s belly finds the floor.",
  ]
}

test "a guest can't be silenced at 6:45, and one who's dropped in at 6:59 gives no stars" {
  var night = Night([:gus, :mabel])
  _ = night.prick(6)
  run_until(edit night, hours.morning - 15 * 60)
  night.send_off(:gus)
  run_until(edit night, hours.morning - 60)
  night.drop_in(:pip)
  run_until(edit night, hours.morning)
  expect night.reviews.map(review => review.guest) == [:gus, :mabel, :pip]
  (gus, pip) = (night.reviews[0], night.reviews[2])
  expect gus.stars() == 1 and gus.summary().starts_with("Met the floor at 1:09 am,")
  expect gus.visit.left_at.map(hours.clock_text) == "6:45 am"
  expect pip.stars() is none and pip.visit.left_at is none
}

test "two stays that add up to an hour get stars, but not if they're a second short" {
  shortfall = each(0, 1)
  var night = Night([:gus, :mabel])
  expect night.prick(6) and night.patch(6)
  night.drop_in(:pip)
  run_until(edit night, 1800)
  night.send_off(:pip)
  run_until(edit night, 3600 + shortfall)
  night.drop_in(:pip)
  run_until(edit night, 5400)
  night.send_off(:pip)
  run_until(edit night, hours.morning)
  expect night.reviews.map(review => review.guest) == [:gus, :mabel, :pip]
  pip = night.reviews[2]
  expect pip.stars() == if shortfall == 0 { some(5) } else { none }
  expect pip.summary() == "Never touched the floor."
  expect pip.visit.left_at.map(hours.clock_text) == "11:30 pm"
}

// In a hurry, this many ticks is anything from no time to the whole night.
type Wait = Int where 0 <= it <= 2160
type Comings = List<(Wait, Guest, Bool)> where it.size <= 12

test "however guests come and go, the book agrees with a roll call taken every tick" (
  first_guests: List<Guest>,
  comings: Comings,
) {
  var night = Night(first_guests)
  night.toggle_hurry()
  var seen = Set.of(first_guests), seconds = [0; 4], left_at: List<Time?> = List.filled(4, none)

  // These last two come after seven, as some of the others may.
  late: List<(Wait, Guest, Bool)> = [(2160, :pip, true), (0, :gus, false)]
  for (ticks, guest, is_coming) in comings + late {
    for _ in 0..ticks {
      if night.is_over() { break }
      before = night.time
      night.tick()
      for sleeper in night.sleepers { seconds[Int(sleeper.guest)] += night.time - before }
    }

    if not night.is_over() {
      if is_coming {
        _ = seen.add(guest)
        left_at[Int(guest)] = none
      } else if night.has(guest) {
        left_at[Int(guest)] = night.time
      }
    }

    if is_coming { night.drop_in(guest) } else { night.send_off(guest) }
  }

  expect night.reviews.map(review => review.guest) == Guest.all.filter(guest => seen.has(guest))
  for review in night.reviews {
    index = Int(review.guest)
    expect review.visit == Visit { seconds: seconds[index], left_at: left_at[index] }
    expect (review.stars() is none) == (seconds[index] < 3600)
  }
}

test "after seven, holes let the sleepers down to the floor, but nobody turns and nothing is written" {
  var night = Night([:gus, :biscuit])
  night.time = hours.morning - 1
  night.tick()
  (entries, reviews) = (night.diary, night.reviews)
  for chamber in 0..air.chamber_count { expect night.prick(chamber) }
  night.run(120)
  expect night.sleepers.all(sleeper => sleeper.touches_floor() and sleeper.rest.touches == 0)
  expect night.diary == entries and night.reviews == reviews
}

test "a turn that falls due on the stroke of seven doesn't happen" {
  var night = Night([:gus])
  mattress.let_all_air_out(edit night.bed)
  while night.sleeper(:gus).rest.touches == 0 { night.tick() }

  // The first turn comes after 100 seconds on the floor.
  night.time = hours.morning - each(101, 100)
  is_due_before_seven = night.time + 100 < hours.morning
  while not night.is_over() { night.tick() }
  expect night.sleeper(:gus).rest.turns == if is_due_before_seven { 1 } else { 0 }
}

test "a dog that's flicked upward stays in the picture" {
  var night = Night([:biscuit])
  night.meddle(:pin_down(:biscuit))
  for _ in 0..10 { night.checked_tick() }
  night.meddle(:drag(0, 748))
  for _ in 0..4 { night.checked_tick() }
  night.let_go()
  for _ in 0..60 { night.checked_tick() }
}

test "a sleeper who is swung wildly through the others doesn't fling them out of the room" {
  var night = Night(Guest.all)
  night.hold_pump()
  night.run(each(0, 15))
  night.pick_up(each(Guest.all))
  night.drag(vectors.vec2(-1000.0, each(0.0, -1000.0)))
  for swing in 0..12 {
    night.drag(vectors.vec2(if swing % 2 == 0 { 2000.0 } else { -2000.0 }, 0.0))
    for _ in 0..50 { night.checked_tick() }
  }
}

test "a mattress that has gone quite flat can be patched and pumped up again" {
  var night = Night([:gus, :mabel])
  for chamber in 0..air.chamber_count { _ = night.prick(chamber) }
  night.toggle_hurry()
  night.run(20)
  expect night.bed.air.inside() == 0
  for chamber in 0..air.chamber_count { _ = night.patch(chamber) }
  night.toggle_hurry()
  night.hold_pump()
  night.run(10)
  expect night.clearance(:gus) > 50.0 and night.clearance(:mabel) > 50.0
}

import random
import ./hours { morning }
import ./night { Night, diary_of, friday, run_until }
import ./mattress

// The time that the bedroom's clock shows as hour:minute.
fn at(hour: Int, minute: Int) -> Time { ((hour + 2) % 12 * 60 + minute) * 60 }

// Tries to patch each hole as it opens.
fn patch_until(edit played: Night, time: Time) {
  while played.time < time {
    played.tick()
    for chamber in 0..12 { _ = played.patch(chamber) }
  }
}

fn next_night(played: Night) -> Night { played.next() else panic("there's no next night") }

// Whatever the night was like, a top-up has to keep the things that are checked here.
fn topped_up(played: Night) -> Night {
  next = played.next(should_top_up: true) else panic("there's no next night")
  (before, after) = (played.bed.air.inside(), next.bed.air.inside())
  expect if before < 128_400 { 128_400 <= after <= 131_400 } else { after == before }
  expect ledger_of(next) == (played.bed.air.pumped + after - before, played.bed.air.escaped, after)
  expect chambers_with(next, :holed) == chambers_with(played, :holed)
  expect patch_count(next) == patch_count(played)
  expect next.stars_by_day() == played.stars_by_day() + [0]
  expect diary_of(next) == ["10:00 pm Lights out."] and next.time == 0

  // Settled guests still drift, at about 7 on a new mattress and 18 on a hard one. It takes 130 to
  // startle them.
  for sleeper in next.sleepers {
    expect next.mood_of(sleeper) == :asleep and sleeper.body.velocity.length() < 20.0
  }

  next
}

fn guests_of(played: Night) -> List<Guest> { played.sleepers.map(sleeper => sleeper.guest) }

fn ledger_of(played: Night) -> (Int, Int, Int) {
  (played.bed.air.pumped, played.bed.air.escaped, played.bed.air.inside())
}

// Chambers are numbered from 1 here, as they are in the diary.
fn chambers_with(played: Night, seal: air.Seal) -> List<Int> {
  List
    .filled_by(12, index => index + 1)
    .filter(number => { played.bed.air.chambers[number - 1].seal == seal })
}

// How many patches are in the tin, on the mattress and lost.
fn patch_count(played: Night) -> (Int, Int, Int) {
  (
    patches_in_tin(played.bed.air),
    chambers_with(played, :patched).size,
    played.bed.air.patches_lost,
  )
}

test "Friday's mattress loses nothing until a seam gives way, and that ends Hurry" {
  var played = friday(1)
  expect played.bed.air.inside() == 128_400 and chambers_with(played, :whole).size == 12
  if each(false, true) { played.toggle_hurry() }
  was_hurried = played.is_hurried
  run_until(edit played, at(10, 20) - 15)
  expect chambers_with(played, :holed).is_empty() and played.is_hurried == was_hurried
  run_until(edit played, at(10, 20))
  expect played.bed.air.escaped == 0 and not played.is_hurried
  expect diary_of(played) == ["10:00 pm Lights out.", "10:20 pm A seam gives way in chamber 4."]
  played.tick()
  expect chambers_with(played, :holed) == [4] and played.bed.air.escaped > 0
}

test "a seam that falls in the middle of a hurried tick is still on time" {
  var played = friday(1)
  run_until(edit played, 7)
  played.toggle_hurry()
  run_until(edit played, at(10, 20))
  expect played.diary.last()?.time == at(10, 20) and not played.is_hurried
}

test "a seam splits a patch, but does nothing where there's a hole" {
  is_patched = each(true, false)
  var played = friday(1)
  run_until(edit played, at(10, 5))
  expect played.prick(8)
  if is_patched { expect played.patch(8) }
  run_until(edit played, at(12, 59))
  played.toggle_hurry()
  run_until(edit played, at(1, 0))
  expect chambers_with(played, :holed) == [4, 9]
  expect diary_of(played).has("1:00 am A seam gives way in chamber 9.") == is_patched
  expect played.is_hurried == not is_patched
  expect patch_count(played) == if is_patched { (2, 0, 1) } else { (3, 0, 0) }
}

test "nobody can be dropped in or sent off" {
  var played = friday(1)
  played.drop_in(:pip)
  played.send_off(:gus)
  expect guests_of(played) == [:gus, :mabel]
  expect diary_of(played) == ["10:00 pm Lights out."]
}

test "only closing a hole uses a patch, one that's pricked is lost, and there's no fourth" {
  var played = friday(1)
  expect not played.patch(0) and patch_count(played) == (3, 0, 0)
  expect played.prick(0) and played.patch(0) and patch_count(played) == (2, 1, 0)
  expect not played.patch(0) and patch_count(played) == (2, 1, 0)
  expect played.prick(0) and not played.prick(0) and patch_count(played) == (2, 0, 1)
  expect played.patch(0) and played.prick(1) and played.patch(1) and played.prick(2)
  expect not played.patch(2) and patch_count(played) == (0, 2, 1)
  expect diary_of(played).last() == "10:00 pm Chamber 3 springs a leak."
}

test "Saturday takes Friday's mattress and what's left of the tin, and the third patch is the last" {
  set_time_limit(120s)
  var played = friday(1)
  expect played.next() is none
  patch_until(edit played, morning)
  expect played.reviews.map(review => (review.stars(), review.time_awake()))
    == [(5, none), (5, none)]
  ledger = ledger_of(played)

  played = next_night(played)
  expect guests_of(played) == [:gus, :mabel, :pip] and diary_of(played) == ["10:00 pm Lights out."]
  expect chambers_with(played, :patched) == [4, 9] and ledger_of(played) == ledger
  expect not played.patch(0) and patch_count(played) == (1, 2, 0)
  run_until(edit played, at(11, 0))
  expect played.patch(1) and patch_count(played) == (0, 3, 0)
  run_until(edit played, at(12, 31))
  escaped = played.bed.air.escaped
  expect not played.patch(10) and chambers_with(played, :holed) == [11]
  played.tick()
  expect played.bed.air.escaped > escaped
}

test "a host who does nothing sees all six seams give way, and gets one star from everyone" {
  set_time_limit(120s)
  var played = friday(1), seams = List<Text>()
  for day in Day.all {
    if day != :friday { played = next_night(played) }
    expect played.sleepers.all(sleeper => sleeper.mood() != :startled and sleeper.rest.touches == 0)
    run_until(edit played, morning)
    expect played.reviews.all(review => review.stars() == 1)
    seams += diary_of(played)
      .filter(line => line.contains("seam"))
      .map(line => "{day.title} {line}")
  }

  expect played.stars_by_day() == [2, 3, 4] and played.next() is none
  expect seams == [
    "Friday 10:20 pm A seam gives way in chamber 4.",
    "Friday 1:00 am A seam gives way in chamber 9.",
    "Saturday 11:00 pm A seam gives way in chamber 2.",
    "Saturday 12:30 am A seam gives way in chamber 11.",
    "Sunday 11:30 pm A seam gives way in chamber 7.",
    "Sunday 2:30 am A seam gives way in chamber 5.",
  ]
}

test "patching the first three holes earns 10 stars on Friday, but only 4 on Sunday" {
  set_time_limit(120s)
  var played = friday(1)
  for day in Day.all {
    if day != :friday { played = next_night(played) }
    patch_until(edit played, morning)
  }

  expect played.stars_by_day() is [10, _, 4]
}

test "with a top-up each morning as well, the three nights earn 10, 8 and 6 stars" {
  set_time_limit(120s)
  var played = friday(1)
  patch_until(edit played, morning)

  played = topped_up(played)
  patch_until(edit played, morning)
  expect guests_of(played) == [:gus, :mabel, :pip]
  expect played.reviews.map(review => review.stars()) == [2, 3, 3]
  expect played.reviews[2].quote() == "I dreamed I was on a boat, and it sank."

  played = topped_up(played)
  patch_until(edit played, morning)
  expect played.reviews.map(review => review.stars()) == [1, 1, 2, 2]
  expect played.reviews[3].quote() == "I already had a floor."
  expect played.stars_by_day() == [10, 8, 6]
}

test "a top-up fills Friday's flat mattress, and costs Saturday's guests no sleep" {
  set_time_limit(120s)
  var played = friday(1)
  expect played.next(should_top_up: true) is none
  run_until(edit played, morning)
  expect (played.bed.air.inside() - 15_000).abs() < 1000

  played = topped_up(played)
  expect 128_400 <= played.bed.air.inside() <= 131_400 and chambers_with(played, :holed) == [4, 9]
  expect patch_count(played) == (3, 0, 0) and played.stars_by_day() == [2, 0]
  run_until(edit played, morning)
  expect played.reviews.map(review => review.guest) == [:gus, :mabel, :pip]
  for review in played.reviews {
    expect review.first_touch is some(time) and time >= at(11, 0)
    expect review.time_awake() is none and review.visit.seconds_awake == 0
  }
}

test "without one, Saturday's guests all meet the floor at ten" {
  var played = friday(1)
  run_until(edit played, morning)
  played = next_night(played)
  expect played.bed.air.inside() < 16_000
  run_until(edit played, at(10, 1))
  for name in ["Gus", "Mabel", "Pip"] {
    expect diary_of(played).has("10:00 pm {name}’s hip finds the floor.")
  }
}

test "a top-up for Sunday keeps three patches on, and everyone off the floor until midnight" {
  set_time_limit(120s)
  var played = friday(1)
  patch_until(edit played, morning)
  played = next_night(played)
  patch_until(edit played, morning)

  played = topped_up(played)
  expect 128_400 <= played.bed.air.inside() <= 131_400 and patch_count(played) == (0, 3, 0)
  expect chambers_with(played, :patched) == [2, 4, 9] and chambers_with(played, :holed) == [11]
  run_until(edit played, at(12, 0))
  expect played.sleepers.size == 4 and played.sleepers.all(sleeper => sleeper.rest.touches == 0)
  run_until(edit played, morning)
  expect chambers_with(played, :patched) == [2, 4, 9] and played.next(should_top_up: true) is none
}

test "a top-up works on both mornings with all twelve chambers pricked" {
  set_time_limit(120s)
  var played = friday(1)
  for chamber in 0..12 { expect played.prick(chamber) }
  for _ in 0..2 {
    run_until(edit played, morning)
    played = topped_up(played)
    expect 128_400 <= played.bed.air.inside() <= 131_400
    expect chambers_with(played, :holed).size == 12
  }
}

test "a top-up leaves the guests asleep, even if the host is still pumping, pressing or lifting" {
  set_time_limit(120s)
  var played = friday(1)
  if each(false, true) {
    patch_until(edit played, morning)
  } else {
    run_until(edit played, morning)
  }

  played.hold_pump()
  played.press(mattress.chamber_middle(0))
  played.pick_up(:gus)
  for _ in 0..each(30, 1200) { played.tick() }

  played = topped_up(played)
  pumped = played.bed.air.pumped
  run_until(edit played, at(10, 2))
  expect played.bed.air.pumped == pumped and diary_of(played) == ["10:00 pm Lights out."]
}

fn patched_until_half_past_ten() -> Night {
  var played = friday(1)
  run_until(edit played, at(10, 20))
  expect played.patch(3)
  run_until(edit played, at(10, 30))
  played
}

fn pump_each_minute(edit played: Night, strokes: Int) {
  for _ in 0..strokes {
    played.work_pump()
    run_until(edit played, played.time + 60)
  }
}

test "a patch holds after four strokes" {
  var played = patched_until_half_past_ten()
  pump_each_minute(edit played, 4)
  run_until(edit played, at(11, 0))
  expect (played.bed.air.pressure(3) - 1120).abs() <= 15 and not played.is_straining(3)
  expect chambers_with(played, :patched) == [4]
}

test "after six it strains and peels, which ends Hurry and takes nothing from the tin" {
  var played = patched_until_half_past_ten()
  pump_each_minute(edit played, 6)
  expect played.is_straining(3)
  if each(false, true) { played.toggle_hurry() }
  run_until(edit played, at(10, 44))
  expect diary_of(played).count(line => line.ends_with("The patch peels off chamber 4.")) == 1
  expect chambers_with(played, :holed) == [4] and patch_count(played) == (2, 0, 1)
  expect not played.is_hurried
}

test "a hand on chamber 7 peels the patch on chamber 4 in ten seconds, but not in two or in bursts" {
  (seconds, presses, peels) = each((2, 1, false), (10, 1, true), (4, 3, false))
  var played = patched_until_half_past_ten(), strained = 0
  for _ in 0..presses {
    played.press(mattress.chamber_middle(6))
    for tick in 0..(seconds + 3) * 60 {
      if tick == seconds * 60 { played.let_go() }
      played.tick()
      if played.is_straining(3) { strained += 1 }
    }
  }

  expect chambers_with(played, if peels { :holed } else { :patched }) == [4]
  expect strained > 0 and (presses == 1 or strained > 300)
}

// The mattress is too hard for a patch, and has no hole yet.
fn overfilled() -> Night {
  var played = friday(1)
  pump_each_minute(edit played, 8)
  played
}

test "a patch lasts exactly five minutes of strain, whatever the one before it had borne" {
  var played = overfilled()
  for seconds in [200, 299] {
    expect played.prick(0) and played.patch(0)
    run_until(edit played, played.time + seconds)
    expect played.is_straining(0)
  }

  played.tick()
  expect chambers_with(played, :holed) == [1]
}

test "pressing Hurry, once or twice, doesn't put off a patch's peeling" {
  var played = overfilled()
  expect played.time == at(10, 8) and played.prick(0) and played.patch(0)
  run_until(edit played, at(10, 10))
  for _ in 0..each(0, 1, 2) { played.toggle_hurry() }
  run_until(edit played, at(10, 13))
  expect diary_of(played).last() == "10:13 pm The patch peels off chamber 1."
  expect played.diary.last()?.time == 780
}

test "no patch peels at seven or after, and the next night counts its five minutes afresh" {
  var played = friday(1)
  patch_until(edit played, morning - 240)
  played.hold_pump()
  for _ in 0..1200 { played.tick() }
  expect played.reviews.all(review => review.time_awake() == "Awake for 4 minutes.")
  expect played.is_over() and played.is_straining(3) and chambers_with(played, :patched) == [4, 9]
  played = next_night(played)
  run_until(edit played, at(10, 5))
  expect diary_of(played)[1..]
    == ["10:05 pm The patch peels off chamber 4.", "10:05 pm The patch peels off chamber 9."]
}

test "the pump wakes everyone and ends Hurry, and the diary tells only of waking from sleep" {
  var played = patched_until_half_past_ten()
  for time in [at(10, 30), at(10, 40), at(11, 10)] {
    run_until(edit played, time)
    played.toggle_hurry()
    played.work_pump()
    played.tick()
    expect not played.is_hurried and played.time == time + 1
  }

  expect diary_of(played)[3..] == [
    "10:30 pm The pump wakes Gus.",
    "10:30 pm The pump wakes Mabel.",
    "11:10 pm The pump wakes Gus.",
    "11:10 pm The pump wakes Mabel.",
  ]
}

test "even the briefest hold wakes its guest, and no other, for 20 minutes" {
  var played = friday(1)
  played.pick_up(:mabel)
  played.let_go()
  expect diary_of(played)[1..] == ["10:00 pm Mabel is picked up, and wakes."]
  run_until(edit played, at(10, 20) - 1)
  expect played.sleepers.map(sleeper => played.mood_of(sleeper)) == [:asleep, :awake]
  played.tick()
  expect played.sleepers.map(sleeper => played.mood_of(sleeper)) == [:asleep, :asleep]
}

test "three strokes cost each guest a star, but two that overlap count once" {
  (strokes, stars, line) = each(
    ([at(11, 0), at(12, 0), at(2, 0)].list(), 4, "Awake for 60 minutes."),
    ([at(11, 0), at(11, 10)].list(), 5, "Awake for 30 minutes."),
  )
  var played = friday(1)
  for time in strokes {
    patch_until(edit played, time)
    played.work_pump()
  }

  patch_until(edit played, morning)
  expect played.reviews.size == 2
  for review in played.reviews {
    expect review.stars() == stars and review.time_awake() == line
    expect review.summary() == "Never touched the floor." and review.is_sleepless() == (stars == 4)
  }
}

test "Mabel is awake for the five minutes that she's held and 20 more, and Gus sleeps on" {
  var played = friday(1)
  patch_until(edit played, at(11, 0))
  played.pick_up(:mabel)
  patch_until(edit played, at(11, 5))
  played.let_go()
  patch_until(edit played, morning)
  expect played.reviews.map(review => review.time_awake()) == [none, "Awake for 25 minutes."]
}

test "in free play, pumping on six patches until midnight peels none and costs no sleep" {
  var played = Night([:gus, :mabel])
  for chamber in [0, 1, 3, 8, 10, 6] { expect played.prick(chamber) and played.patch(chamber) }
  played.hold_pump()
  run_until(edit played, at(12, 0))
  expect played.bed.air.pressure(3) > 1200
  played.let_go()
  run_until(edit played, morning)
  expect chambers_with(played, :patched) == [1, 2, 4, 7, 9, 11]
  expect played.reviews.map(review => (review.stars(), review.time_awake()))
    == [(5, none), (5, none)]
}

type Deed = prick(ChamberIndex) | patch(ChamberIndex) | stroke | hold_pump | press | pick_up(Guest)

// A weekend's rules, written out plainly. It takes only the pressures and the pump from the night.
data Model {
  number: WeekendNumber,
  day: Int = 0,
  seals: List<air.Seal> = List.filled(12, :whole),
  tin: Int = 3,
  lost: Int = 0,
  calm_at: List<Int> = List.filled(12, 0),
  is_held: List<Bool> = List.filled(4, false),
  awake: List<List<Bool>> = List.filled(4, List.filled(9 * 3600, false)),
}

fn Model.open_hole(edit self, chamber: Int) {
  if @seals[chamber] == :patched { @lost += 1 }
  @seals[chamber] = :holed
}

// Marks the seconds in a range as ones when the guest is awake, starting from the last.
fn Model.keep_awake(edit self, guest: Guest, from: Int, to: Int) {
  for second in reverse from..min(to, 9 * 3600) {
    if replace(edit @awake[Int(guest)][second], true) { break }
  }
}

fn Model.tick(edit self, edit played: Night) {
  start = played.time
  played.tick()
  for guest in guests_of(played) {
    if played.pump.is_blowing() or @is_held[Int(guest)] { @keep_awake(guest, start, start + 1201) }
  }

  if played.time < 9 * 3600 {
    for chamber in 0..12 {
      if @seals[chamber] != :patched or played.bed.air.pressure(chamber) <= 1200 {
        @calm_at[chamber] = played.time
      }

      if played.time - @calm_at[chamber] == 300 { @open_hole(chamber) }
    }

    // Every seam is on a whole minute.
    if played.time % 60 == 0 {
      for seam in seams_of(@number)[2 * @day..2 * @day + 2] {
        if seam.time == played.time { @open_hole(seam.chamber) }
      }
    }
  }

  expect every chamber in 0..12 { played.bed.air.chambers[chamber].seal == @seals[chamber] }
  expect (patches_in_tin(played.bed.air), played.bed.air.patches_lost) == (@tin, @lost)
}

fn Model.do(edit self, edit played: Night, deed: Deed) {
  match deed {
    :prick(chamber) => {
      _ = played.prick(chamber)
      @open_hole(chamber)
    }
    :patch(chamber) => {
      _ = played.patch(chamber)
      if @seals[chamber] != :holed or @tin == 0 { return }
      @seals[chamber] = :patched
      @calm_at[chamber] = played.time
      @tin -= 1
    }
    :stroke => played.work_pump()
    :hold_pump => played.hold_pump()
    :press => played.press(450.0)
    :pick_up(guest) => {
      played.pick_up(guest)
      @is_held[Int(guest)] = true
      @keep_awake(guest, played.time, played.time + 1200)
    }
  }
}

// The host keeps to three chambers, so that pins and patches often meet.
fn random_deed(edit rng: random.Rng, chambers: [ChamberIndex]) -> Deed {
  chamber = chambers[rng.below(chambers.size)]
  match rng.below(9) {
    0 => :prick(chamber)
    1..=4 => :patch(chamber)
    5 => :stroke
    6 => :hold_pump
    7 => :press
    else => :pick_up(Guest.all[rng.below(4)])
  }
}

test "whatever the host does, the holes, the tin and the time awake agree with a plain model" {
  set_time_limit(120s)
  (number, should_top_up) = (each(1..=8), each(false, true))
  var played = friday(number), model = Model { number }, rng = random.new(number)
  for day in 0..3 {
    if day > 0 {
      ledger = ledger_of(played)
      played = if should_top_up { topped_up(played) } else { next_night(played) }
      expect should_top_up or ledger_of(played) == ledger
      model = Model { number, day, seals: model.seals, tin: model.tin, lost: model.lost }
    }

    chambers = seams_of(number)[day..day + 3].map(seam => seam.chamber)
    while not played.is_over() {
      model.do(edit played, random_deed(edit rng, chambers))
      for _ in 0..rng.below(700) { model.tick(edit played) }
      played.let_go()
      model.is_held.fill(false)
      for _ in 0..rng.below(700) { model.tick(edit played) }
    }

    expect played.reviews.map(review => review.visit.seconds_awake)
      == model.awake[..day + 2].map(seconds => seconds.count(is_awake => is_awake))
  }
}

// Everything in the room that moves. A night goes forward in fixed ticks, so it plays out the same
// way on any screen.
//
// This file has the type and its ticks. Each subject has a part in night/, with its code and
// claims. A claim on a type has to be written under the type, so those of a part are only named
// there, and the part spells them out.
import ./air {
  Air, ChamberIndex, has_same_contents, has_same_seals, inlet, is_leaking, is_resealed,
  pump_pressure,
}
import ./body { Vector }
import ./diary { Disturbance, Entry, Happening }
import ./guest { Guest }
import ./hand { Hand }
import ./hours { Time }
import ./mattress { Mattress, is_topped_up }
import ./pump { Pump }
import ./review { Review, guest_book }
import ./sleeper { Mood, Sleeper, has_stirred, is_undisturbed }
import ./seams { WeekendNumber }
import ./visit { Visit, count_second }
import ./weekend {
  Day, Weekend, patches_in_tin, peeling_seconds, straining_pressure, waking_seconds,
}

part night/days, night/holes, night/records, night/sleepers, night/waking, night/wear

pub const ticks_per_second = 60
const steps_per_tick = 8

// The clock usually gains a second each tick. Hurrying speeds up the clock and the leaks, but
// things still fall and bounce at their usual pace, so that they can be followed.
const hurried_seconds_per_tick = 15

pub type Night {
  pub readonly bed: Mattress,
  pub readonly sleepers: List<Sleeper> = [],
  pub readonly hand: Hand? = none,
  pub readonly pump: Pump = Pump(),
  pub readonly time: Time = 0,
  pub readonly is_hurried: Bool = false,
  pub readonly diary: List<Entry> = [],
  visits: Map<Guest, Visit> = Map(),
  pub readonly reviews: List<Review> = [],
  pub readonly ticks: Int = 0,

  // This is none in free play.
  pub readonly weekend: Weekend? = none,

  // How many seconds each chamber's patch has now strained for, without a break.
  strains: List<Int> = List.filled(air.chamber_count, 0),

  // When each guest who has been woken goes back to sleep. That may be later than the clock goes.
  awake_until: Map<Guest, Int> = Map(),
}
  // A night keeps its place in a weekend, and only a tick moves its clock.
  claim every method { identical(@weekend, old @weekend) }
  claim every pub method except [tick] { @time == old @time }
  // The air's ledger never runs backward.
  claim every method {
    @bed.air.pumped >= old @bed.air.pumped and @bed.air.escaped >= old @bed.air.escaped
  }
  // night/sleepers
  claim is_nobody_in_bed_twice(@sleepers)
  claim if @weekend is some(weekend) { are_guests_for(weekend.day, @sleepers) }
  claim every pub method except [tick, drop_in, send_off] { has_disturbed_nobody(old self, self) }
  // night/holes
  claim if @weekend is not none { do_patches_add_up(@bed.air) }
  claim every method except [patch] { has_same_tin(old self, self) }
  claim every method except [prick, patch] { has_kept_seals_in_free_play(old self, self) }
  claim every pub method except [tick, prick, patch] { has_same_mattress(old self, self) }
  // night/wear
  claim is_strain_for_each_chamber(@strains)
  claim every method except [wear_mattress, wear] {
    has_strained_no_faster_than_clock(old self, self)
  }
  claim every method except [prick, patch, wear_mattress, wear] {
    has_opened_only_by_wear(old self, self)
  }
  // night/waking
  claim if @weekend is none { is_nobody_woken(@awake_until, @visits) }
  claim every method { has_lost_sleep_no_faster_than_clock(old self, self) }
  claim every pub method except [tick, pick_up] { has_woken_nobody(old self, self) }
  // night/records
  claim every method { has_only_added_to_diary(old self, self) }
  claim every method { has_written_nothing_after_morning(old self, self) }
  claim if @time < 9 * 3600 { are_just_sleepers_staying(@visits, @sleepers) }
  claim every method { has_started_visits_only_in_bed(old self, self) }
  claim every method { has_counted_time_in_bed(old self, self) }
  claim if @time == 9 * 3600 { is_one_review_for_each_visit(@reviews, @visits) }
  claim are_reviews_of_finished_visits(@reviews, @visits, @time)
  claim are_short_stays_unrated(@reviews, @visits)
  claim every method { has_kept_reviews_after_seven(old self, self) }

// A night begins with these guests already settled.
pub fn Night.new(guests: [Guest]) -> Night {
  claim result.time == 0
  claim every guest: Guest {
    result.visits.has(guest) == guests.has(guest) and seconds_in_bed(result.visits, guest) == 0
  }

  settled(Mattress(), guests, none)
}

// The clock doesn't run while the guests settle, so nothing leaks.
fn settled(take bed: Mattress, guests: [Guest], take weekend: Weekend?) -> Night {
  proved require if weekend is some(current) {
    patches_in_tin(bed.air) >= 0
      and every guest: Guest { guests.has(guest) == is_invited(guest, current.day) }
  }

  claim result.time == 0 and identical(result.weekend, weekend)
  claim has_same_contents(bed.air, result.bed.air) and result.strains.all(seconds => seconds == 0)
  claim result.sleepers.all(sleeper => sleeper.rest.touches == 0) and is_unwoken(result)
  claim every guest: Guest {
    result.visits.has(guest) == guests.has(guest) and seconds_in_bed(result.visits, guest) == 0
  }

  var night = Night { bed }
  for index, guest in guests {
    invariant every one: Guest { is_in_bed(night.sleepers, one) == guests[..index].has(one) }

    night.drop_in(guest)
  }

  for _ in 0..4 * ticks_per_second * steps_per_tick { night.step() }

  night.diary = [Entry { time: 0, happening: :lights_out }]
  night.weekend = weekend
  night
}

// How long the person has been watching.
pub fn Night.real_seconds(self) -> F64 { F64(@ticks) / F64(ticks_per_second) }

pub fn Night.is_over(self) -> Bool { @time == hours.morning }

pub fn Night.toggle_hurry(edit self) { @is_hurried = not @is_hurried and not @is_over() }

pub fn Night.work_pump(edit self) { @pump.ask_for_stroke() }

pub fn Night.hold_pump(edit self) {
  @pump.ask_for_stroke()
  @pump.is_held = true
}

pub fn Night.press(edit self, x: F64) { @hand = Hand(x, @bed) }

// Moves whatever the person is holding, which is the hand or a sleeper.
pub fn Night.drag(edit self, distance: Vector) {
  if edit @hand is some(hand) { hand.slide(distance.x) }
  for edit sleeper in @sleepers {
    sleeper.carried_to = sleeper.carried_to.map(to => to + distance)
  }
}

pub fn Night.let_go(edit self) {
  @pump.is_held = false
  if edit @hand is some(hand) { hand.let_go() }
  for edit sleeper in @sleepers { sleeper.carried_to = none }
}

pub fn Night.tick(edit self) {
  // Whatever else happens in a tick, anyone who has felt the floor or turned over is touching it.
  claim @sleepers.size == old @sleepers.size
  claim every i, sleeper in @sleepers { sleeper.guest == old @sleepers[i].guest }
  claim every i, sleeper in @sleepers { sleeper.rest.turns >= old @sleepers[i].rest.turns }
  claim every i, sleeper in @sleepers {
    if has_stirred(old @sleepers[i], sleeper) { sleeper.touches_floor() }
  }

  // Air comes in only during a stroke, and gets out only if there's a hole. No tick closes one.
  claim if not @pump.is_blowing() { @bed.air.pumped == old @bed.air.pumped }
  claim if @bed.air.chambers.all(chamber => chamber.seal != :holed) {
    @bed.air.escaped == old @bed.air.escaped
  }

  // Every opening and every chamber gets its turn, even after seven.
  claim every opening in 0..air.opening_count { Air.share(opening: opening) called }
  claim every chamber in 0..air.chamber_count { Air.leak(index: chamber) called }

  // The clock gains a second, or fifteen in a hurry. At seven it stops, and then nobody turns.
  // In a weekend, a stroke of the pump ends the hurry at once.
  claim @time == min(
    old @time
      + if old @is_hurried and not (@weekend is not none and @pump.is_blowing()) { 15 } else { 1 },
    9 * 3600,
  )
  claim if old @time == 9 * 3600 {
    every i, sleeper in @sleepers { sleeper.rest == old @sleepers[i].rest }
  }

  @ticks += 1
  @pump.tick()
  if @weekend is not none and @pump.is_blowing() { @is_hurried = false }
  seconds = if @is_hurried { hurried_seconds_per_tick } else { 1 }
  spec pump_now = @pump
  for _ in 0..steps_per_tick {
    invariant identical(@pump, pump_now) and @time == old @time and @strains == old @strains
    invariant has_same_seals(old @bed.air, @bed.air)

    @step()
  }

  for passed in 0..seconds {
    invariant identical(@pump, pump_now) and @time == min(old @time + passed, 9 * 3600)
    invariant identical(@weekend, old @weekend)
    invariant has_strained_no_faster_than_clock(old self, self)
    invariant has_opened_only_by_wear(old self, self)
    invariant if @bed.air.chambers.all(chamber => chamber.seal != :holed) {
      @bed.air.escaped == old @bed.air.escaped
    }

    @pass_second()
  }
}

// The clock stops in the morning, but a hole goes on leaking.
fn Night.pass_second(edit self) {
  claim every chamber in old @bed.air.chambers {
    if is_leaking(chamber) { @bed.air.escaped > old @bed.air.escaped }
  }

  claim every chamber in 0..air.chamber_count { Air.leak(index: chamber) called }

  claim identical(@pump, old @pump) and @time == min(old @time + 1, 9 * 3600)
  claim if @bed.air.chambers.all(chamber => chamber.seal != :holed) {
    @bed.air.escaped == old @bed.air.escaped
  }

  claim have_stirred_only_on_floor(old @sleepers, @sleepers)

  // Nobody turns or feels the floor while the clock shows seven, even as it strikes.
  claim if @time == 9 * 3600 {
    every i, sleeper in @sleepers { sleeper.rest == old @sleepers[i].rest }
  }

  // Until seven in a weekend, every chamber wears by a second.
  claim if @weekend is not none and @time < 9 * 3600 {
    every chamber in 0..air.chamber_count { has_worn(old self, self, chamber) }
  }

  // From seven on, nothing gives way.
  claim if @time == 9 * 3600 { has_same_seals(old @bed.air, @bed.air) }

  // A guest is awake for this second if they're disturbed now, or were in the last 20 minutes.
  claim every sleeper in old @sleepers { has_been_disturbed(old self, self, sleeper) }
  claim every sleeper in old @sleepers { has_counted_second_awake(old self, self, sleeper.guest) }

  @bed.pass_second()
  @disturb_sleepers()
  if @is_over() { return }
  @move_clock()
  if @is_over() { return }
  if @weekend is not none { @wear_mattress() }
  @stir_sleepers()
}

fn Night.step(edit self) {
  // A stroke does add air, unless the chamber is as hard as the pump.
  spec is_filling = old @pump.is_blowing() and old @bed.air.pressure(inlet) < pump_pressure
  claim (@bed.air.pumped > old @bed.air.pumped) == is_filling
  claim @bed.air.escaped == old @bed.air.escaped and has_same_seals(old @bed.air, @bed.air)
  claim identical(self, Night { ..old self, bed: @bed, sleepers: @sleepers, hand: @hand })
  claim every opening in 0..air.opening_count { Air.share(opening: opening) called }

  // Moving the sleepers changes neither who they are nor how they've rested.
  claim @sleepers.size == old @sleepers.size
  claim every i, sleeper in @sleepers {
    sleeper.guest == old @sleepers[i].guest and sleeper.rest == old @sleepers[i].rest
  }

  if edit @hand is some(hand) {
    hand.step(edit @bed)
    if hand.has_left() { @hand = none }
  }

  @jostle()
  for edit sleeper in @sleepers { sleeper.step(edit @bed) }
  if @pump.is_blowing() { @bed.pump() }
  @bed.step()
}

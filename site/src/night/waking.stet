// In a weekend, a guest is awake while the pump blows or they're held, and for 20 minutes after.
// Nobody loses sleep in free play.
part of night

spec fn is_nobody_woken(awake_until: Map<Guest, Int>, visits: Map<Guest, Visit>) -> Bool {
  every guest: Guest {
    not awake_until.has(guest) and seconds_awake(visits, guest) == 0
  }
}

// Nobody has been woken or lost any sleep, and the pump is at rest.
spec fn is_unwoken(night: Night) -> Bool {
  night.pump == Pump() and is_nobody_woken(night.awake_until, night.visits)
}

spec fn has_lost_sleep_no_faster_than_clock(before: Night, after: Night) -> Bool {
  every guest: Guest {
    0
      <= seconds_awake(after.visits, guest) - seconds_awake(before.visits, guest)
      <= after.time - before.time
  }
}

// Between ticks, only picking a guest up wakes them.
spec fn has_woken_nobody(before: Night, after: Night) -> Bool {
  identical(after.awake_until, before.awake_until)
}

// In a weekend, the pump or a hand has kept this sleeper awake for a second and 20 minutes more.
// Nothing else has changed when they'll sleep.
spec fn has_been_disturbed(before: Night, after: Night, sleeper: Sleeper) -> Bool {
  if before.weekend is not none and (before.pump.is_blowing() or sleeper.carried_to is not none) {
    after.awake_until.get(sleeper.guest) == before.time + 1 + 20 * 60
  } else {
    after.awake_until.get(sleeper.guest) == before.awake_until.get(sleeper.guest)
  }
}

// The guest has lost the second that just passed if they were awake as it began, before seven.
spec fn has_counted_second_awake(before: Night, after: Night, guest: Guest) -> Bool {
  was_awake = before.time < min(after.awake_until.get(guest) else 0, 9 * 3600)
  seconds_awake(after.visits, guest)
    == seconds_awake(before.visits, guest) + if was_awake { 1 } else { 0 }
}

spec fn seconds_awake(visits: Map<Guest, Visit>, guest: Guest) -> Int {
  visits.get(guest)?.seconds_awake else 0
}

fn Night.is_awake(self, guest: Guest) -> Bool { @time < (@awake_until.get(guest) else 0) }

pub fn Night.mood_of(self, sleeper: Sleeper) -> Mood {
  if sleeper.mood() == :asleep and @is_awake(sleeper.guest) { :awake } else { sleeper.mood() }
}

pub fn Night.pick_up(edit self, guest: Guest) {
  // In a weekend, that wakes them for 20 minutes, however soon they're let go, and nobody else.
  claim if @weekend is not none and @has(guest) { @awake_until.get(guest) == @time + 20 * 60 }
  claim every other: Guest {
    other == guest or @awake_until.get(other) == (old @awake_until).get(other)
  }

  for edit sleeper in @sleepers {
    if sleeper.guest == guest { sleeper.carried_to = sleeper.body.position }
  }

  if @has(guest) { @wake(guest, :picking_up, 0) }
}

// Wakes whoever is disturbed during the second that's about to pass.
fn Night.disturb_sleepers(edit self) {
  claim identical(self, Night { ..old self, awake_until: @awake_until, diary: @diary })
  claim every sleeper in @sleepers { has_been_disturbed(old self, self, sleeper) }

  for index in 0..@sleepers.size {
    invariant identical(self, Night { ..old self, awake_until: @awake_until, diary: @diary })
    invariant every i, sleeper in @sleepers {
      if i < index {
        has_been_disturbed(old self, self, sleeper)
      } else {
        @awake_until.get(sleeper.guest) == (old @awake_until).get(sleeper.guest)
      }
    }

    guest = @sleepers[index].guest
    if @pump.is_blowing() {
      @wake(guest, :pump, 1)
    } else if @sleepers[index].carried_to is not none {
      @wake(guest, :picking_up, 1)
    }
  }
}

// The disturbance starts now, and lasts for this many seconds.
fn Night.wake(edit self, guest: Guest, disturbance: Disturbance, seconds: Int) {
  if @weekend is none { return }
  if not @is_awake(guest) { @note(:woke(guest, disturbance)) }
  @awake_until[guest] = @time + seconds + waking_seconds
}

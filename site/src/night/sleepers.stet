// Who is in bed, and what may move them or turn them over.
part of night

spec fn is_in_bed(sleepers: [Sleeper], guest: Guest) -> Bool {
  any sleeper in sleepers { sleeper.guest == guest }
}

spec fn is_nobody_in_bed_twice(sleepers: [Sleeper]) -> Bool {
  every i, one in sleepers {
    every j, other in sleepers { i == j or one.guest != other.guest }
  }
}

// In a weekend, the day alone says who is in bed.
spec fn are_guests_for(day: Day, sleepers: [Sleeper]) -> Bool {
  every guest: Guest { is_in_bed(sleepers, guest) == is_invited(guest, day) }
}

spec fn is_invited(guest: Guest, day: Day) -> Bool {
  match guest {
    :gus | :mabel => true
    :pip => day != :friday
    :biscuit => day == :sunday
  }
}

// Between ticks, a person can only take hold of the sleepers. So nothing that they do turns one
// over, moves one to the floor or swaps one for another.
spec fn has_disturbed_nobody(before: Night, after: Night) -> Bool {
  after.sleepers.size == before.sleepers.size
    and every i, sleeper in after.sleepers { is_undisturbed(before.sleepers[i], sleeper) }
}

// A second swaps nobody, undoes no turn, and moves nobody onto the floor or off it. It stirs only
// those who are on the floor.
spec fn have_stirred_only_on_floor(before: [Sleeper], after: [Sleeper]) -> Bool {
  after.size == before.size and every i, sleeper in after {
    sleeper.guest == before[i].guest
      and sleeper.rest.turns >= before[i].rest.turns
      and sleeper.touches_floor() == before[i].touches_floor()
      and (sleeper.touches_floor() or not has_stirred(before[i], sleeper))
  }
}

pub fn Night.has(self, guest: Guest) -> Bool { @sleepers.any(sleeper => sleeper.guest == guest) }

pub fn Night.is_carried(self, guest: Guest) -> Bool {
  @sleepers.any(sleeper => sleeper.guest == guest and sleeper.carried_to is not none)
}

pub fn Night.drop_in(edit self, guest: Guest) {
  // Those who were in bed are just as they were, and the newcomer has yet to feel the floor.
  claim @has(guest) or @weekend is not none
  claim every before in old @sleepers {
    any after in @sleepers { identical(after, before) }
  }

  claim every after in @sleepers {
    (after.guest == guest and after.rest.touches == 0)
      or any before in old @sleepers { identical(after, before) }
  }

  if @has(guest) or @weekend is not none { return }
  @note(:arrived(guest))
  if not @is_over() { @visits.get_or_insert(guest, Visit {}).left_at = none }
  @sleepers.push(Sleeper(guest))

  // They're drawn in this order, so a large guest never hides a small one.
  @sleepers.sort_by(sleeper => Int(sleeper.guest))
}

pub fn Night.send_off(edit self, guest: Guest) {
  // Nobody else leaves, and those who stay are just as they were.
  claim if @weekend is none {
    identical(@sleepers, (old @sleepers).filter(sleeper => sleeper.guest != guest))
  } else {
    identical(self, old self)
  }

  if @weekend is not none { return }
  if @has(guest) {
    @note(:left(guest))
    if not @is_over() and edit @visits.get(guest) is some(visit) { visit.left_at = @time }
  }

  @sleepers.retain(sleeper => sleeper.guest != guest)
}

fn Night.stir_sleepers(edit self) {
  claim identical(self, Night { ..old self, sleepers: @sleepers, diary: @diary })
  claim have_stirred_only_on_floor(old @sleepers, @sleepers)

  for index in 0..@sleepers.size {
    stir = @sleepers[index].pass_second() else continue
    (guest, touches) = (@sleepers[index].guest, @sleepers[index].rest.touches)
    @note(match stir {
      :touched_floor => :touched_floor(guest, touches)
      :turned_over => :turned_over(guest)
    })
  }
}

fn Night.jostle(edit self) {
  for later in 0..@sleepers.size {
    for earlier in 0..later {
      shove = @sleepers[later].body.shove_from(@sleepers[earlier].body)
      @sleepers[later].body.push(shove)
      @sleepers[earlier].body.push(-shove)
    }
  }
}

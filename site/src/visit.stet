// All of one guest's stays in a night, up to seven.
import ./guest { Guest }
import ./hours { Time }

// `seconds` go by the bedroom's clock. `left_at` is when they last left, if they're out of bed.
pub data Visit { seconds: Int = 0, seconds_awake: Int where it >= 0 = 0, left_at: Time? = none }

// Adds the second that starts at `time` to each visit. `awake_until` is when guests next sleep.
pub fn count_second(edit visits: Map<Guest, Visit>, awake_until: Map<Guest, Int>, time: Time) {
  claim every guest: Guest { visits.has(guest) == (old visits).has(guest) }
  claim every guest: Guest {
    if (old visits).get(guest) is some(before) {
      visits.get(guest) is some(now)
        and is_a_second_on(before, now, time < (awake_until.get(guest) else 0))
    }
  }

  for guest, edit visit in visits {
    invariant every one: Guest {
      if (old visits).get(one) is some(before) {
        visits.get(one) is some(now)
          and if _rest.has(one) {
            now == before
          } else {
            is_a_second_on(before, now, time < (awake_until.get(one) else 0))
          }
      }
    }

    if visit.left_at is none { visit.seconds += 1 }
    if time < (awake_until.get(guest) else 0) { visit.seconds_awake += 1 }
  }
}

pub spec fn is_a_second_on(before: Visit, now: Visit, is_awake: Bool) -> Bool {
  now.left_at == before.left_at
    and now.seconds == before.seconds + (if before.left_at is none { 1 } else { 0 })
    and now.seconds_awake == before.seconds_awake + if is_awake { 1 } else { 0 }
}

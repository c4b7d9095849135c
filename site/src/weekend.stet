// Which weekend it is, and which of its three nights.
import ./air { Air, ChamberIndex }
import ./guest { Guest }
import ./hours { Time }
import ./seams { Seam, WeekendNumber, seams_of, seams_per_night }

pub const tin_size = 3

// A patch peels once its chamber has been above this pressure for this long without a break.
pub const straining_pressure = 1200
pub const peeling_seconds = 5 * 60

// A guest goes back to sleep this long after the pump stops, or after they're put down.
pub const waking_seconds = 20 * 60

pub table Day | title: Str | guest_count: Int {
  friday      | "Friday"   | 2
  saturday    | "Saturday" | 3
  sunday      | "Sunday"   | 4
}

pub fn Day.next(self) -> Day? { Day.all.get(Int(self) + 1) }

pub fn Day.guests(self) -> List<Guest> { Guest.all.filter(guest => Int(guest) < @guest_count) }

pub fn Day.most_stars(self) -> Int { 5 * @guest_count }

pub const most_stars = Day.all.sum(day => day.most_stars())

// The seams are private, so no view can give them away.
pub type Weekend {
  pub readonly number: WeekendNumber,
  pub readonly day: Day,
  seams: List<Seam>,

  // What each night before this one earned.
  pub readonly earlier_stars: List<Int> = [],
}
  claim @seams == seams_of(@number) and @earlier_stars.size == Int(@day)

pub fn Weekend.new(number: WeekendNumber) -> Weekend {
  Weekend { number, day: :friday, seams: seams_of(number) }
}

// The same weekend a day later, once tonight has earned these stars. There's nothing after Sunday.
pub fn Weekend.next_day(self, stars: Int) -> Weekend? {
  day = try @day.next()
  Weekend { ..self, day, earlier_stars: @earlier_stars + [stars] }
}

// Whether one of tonight's seams gives way in this chamber at this time.
pub fn Weekend.has_seam(self, chamber: ChamberIndex, time: Time) -> Bool {
  first = Int(@day) * seams_per_night
  @seams[first..first + seams_per_night].has(Seam { chamber, time })
}

// Whether one of them is due there after one time, and no later than another.
pub spec fn Weekend.has_seam_between(self, chamber: ChamberIndex, after: Int, until: Int) -> Bool {
  (one, other) = (@seams[2 * Int(@day)], @seams[2 * Int(@day) + 1])
  (one.chamber == chamber and after < one.time <= until)
    or (other.chamber == chamber and after < other.time <= until)
}

// A weekend's mattress is new on Friday, so every patch that it has had came from the tin.
pub fn patches_in_tin(inside: Air) -> Int { tin_size - inside.patches_used }

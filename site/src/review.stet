// What a guest writes in the guest book, which depends on how often the floor made them turn, and
// on how long they lay awake.
import ./diary { Entry }
import ./guest { Guest }
import ./hours { Time, clock_text, hour }
import ./visit { Visit }

pub data Review { key guest: Guest, visit: Visit, first_touch: Time?, turns: Int }

pub fn guest_book(visits: Map<Guest, Visit>, entries: [Entry]) -> List<Review> {
  claim every guest: Guest {
    result.count(review => review.guest == guest) == if visits.has(guest) { 1 } else { 0 }
  }

  claim every review in result { visits.get(review.guest) == review.visit }

  var reviews = List<Review>()
  for guest in Guest.all {
    if visits.get(guest) is some(visit) { reviews.push(Review(guest, visit, entries)) }
  }

  reviews
}

// This goes by the diary, so a spell on the sofa doesn't make anyone forget.
pub fn Review.new(guest: Guest, visit: Visit, entries: [Entry]) -> Review {
  touch = entries.first_where(entry => entry.happening is :touched_floor(who, _) and who == guest)
  turns = entries.count(entry => entry.happening == :turned_over(guest))
  Review { guest, visit, first_touch: touch?.time, turns }
}

pub fn Review.stars(self) -> Int? {
  // Nobody gives a rating after less than an hour in bed, and everyone else does.
  claim (result is none) == (@visit.seconds < 3600)

  // Each full hour awake takes off a star, down to one.
  claim if result is some(stars) {
    stars == max(@stars_for_comfort() - @visit.seconds_awake / 3600, 1)
  }

  // Nobody is left with no stars, and five take a night off the floor and under an hour awake.
  claim if result is some(stars) {
    1 <= stars <= 5 and (stars == 5) == (@first_touch is none and @visit.seconds_awake < 3600)
  }

  if @visit.seconds < hour { return none }
  max(@stars_for_comfort() - @visit.seconds_awake / hour, 1)
}

fn Review.stars_for_comfort(self) -> Int {
  if @first_touch is none { return 5 }
  match @turns {
    0..=1 => 4
    2..=3 => 3
    4..=7 => 2
    else => 1
  }
}

pub fn Review.summary(self) -> Text {
  time = @first_touch else return "Never touched the floor."
  turning = match @turns {
    0 => "never turned over"
    1 => "turned over once"
    else => "turned over {@turns} times"
  }

  "Met the floor at {clock_text(time)}, and {turning}."
}

pub fn Review.time_awake(self) -> Text? {
  minutes = @visit.seconds_awake / 60
  if minutes == 0 { none } else { "Awake for {minutes.with_noun("minute", "minutes")}." }
}

// They lost stars without ever meeting the floor.
pub fn Review.is_sleepless(self) -> Bool { @first_touch is none and @stars() is some(1..=4) }

pub fn Review.quote(self) -> Str {
  if @is_sleepless() { complaint(@guest) } else { remark(@guest, @stars()) }
}

table complaint(guest: Guest) -> Str {
  :gus     => "Fine bed. I’d have liked to sleep in it."
  :mabel   => "Such an attentive host. Who needs sleep, after all?"
  :pip     => "I didn’t get to sleep for ages. I counted nine hundred sheep."
  :biscuit => "Kept waking up. Need eleven naps to fix it."
}

table remark(guest: Guest, stars: Int?) -> Str {
  :gus     | some(5)     => "Slept like a log. Where can I buy one?"
  :gus     | some(3..=4) => "Firm. In places, suddenly very firm."
  :gus     | some(_)     => "You have a beautiful floor. I got to know it well."
  :gus     | none        => "I’d hardly got my nightcap on."
  :mabel   | some(5)     => "Heavenly. I shall stay the whole month."
  :mabel   | some(3..=4) => "Perfectly lovely. I was going to wake up anyway."
  :mabel   | some(_)     => "So kind of you. Next year, you must come to us."
  :mabel   | none        => "I’m sure it would have been delightful."
  :pip     | some(5)     => "It didn’t even pop. Still good."
  :pip     | some(3..=4) => "I dreamed I was on a boat, and it sank."
  :pip     | some(_)     => "Your bed tried to eat me."
  :pip     | none        => "That wasn’t even a nap."
  :biscuit | some(5)     => "This is my bed now."
  :biscuit | some(3..=4) => "Good bed. Went away for a bit."
  :biscuit | some(_)     => "I already had a floor."
  :biscuit | none        => "I hadn’t finished sniffing it."
}

test "a review counts only its own guest's night" {
  entries = [
    Entry { time: 60, happening: :touched_floor(:gus, 1) },
    Entry { time: 160, happening: :turned_over(:gus) },
    Entry { time: 7500, happening: :touched_floor(:mabel, 1) },
    Entry { time: 7600, happening: :turned_over(:mabel) },
    Entry { time: 8000, happening: :touched_floor(:gus, 2) },
    Entry { time: 11_000, happening: :turned_over(:gus) },
  ]
  visit = Visit { seconds: hours.morning }
  (gus, mabel) = (Review(:gus, visit, entries), Review(:mabel, visit, entries))
  pip = Review(:pip, visit, entries)
  expect gus.summary() == "Met the floor at 10:01 pm, and turned over 2 times."
  expect mabel.summary() == "Met the floor at 12:05 am, and turned over once."
  expect pip.summary() == "Never touched the floor."
  expect [gus.stars(), mabel.stars(), pip.stars()] == [3, 4, 5]
}

test "more turns mean fewer stars" {
  visit = Visit { seconds: hour }
  reviews = List.filled_by(10, turns => Review { guest: :pip, visit, first_touch: 0, turns })
  expect reviews.map(review => review.stars()) == [4, 4, 3, 3, 2, 2, 2, 2, 1, 1]
  expect reviews[0].summary() == "Met the floor at 10:00 pm, and never turned over."
}

test "a stay of under an hour gets no stars and a remark of its own, but still tells of the floor" {
  guest = each(Guest.all)
  short = Review { guest, visit: Visit { seconds: 3599 }, first_touch: 60, turns: 1 }
  expect short.stars() is none
  expect short.summary() == "Met the floor at 10:01 pm, and turned over once."
  for stars in 1..=5 { expect remark(guest, none) != remark(guest, stars) }
  expect Guest.all.count(other => remark(other, none) == remark(guest, none)) == 1
}

test "each full hour awake costs a star, down to one, and the minutes are rounded down" {
  (seconds_awake, line, off_floor, after_two_turns) = each(
    (59, none, 5, 3),
    (119, some("Awake for 1 minute."), 5, 3),
    (3599, some("Awake for 59 minutes."), 5, 3),
    (3600, some("Awake for 60 minutes."), 4, 2),
    (3 * 3600, some("Awake for 180 minutes."), 2, 1),
    (9 * 3600, some("Awake for 540 minutes."), 1, 1),
  )
  visit = Visit { seconds: hours.morning, seconds_awake }
  for guest in Guest.all {
    spared = Review { guest, visit, first_touch: none, turns: 0 }
    sore = Review { guest, visit, first_touch: 60, turns: 2 }
    expect spared.stars() == off_floor and sore.stars() == after_two_turns
    expect spared.time_awake() == line and sore.time_awake() == line
    expect spared.quote() == if off_floor == 5 { remark(guest, 5) } else { complaint(guest) }
    expect sore.quote() == remark(guest, after_two_turns)
  }
}

// What a night writes down: its diary, each guest's visit, and the reviews that come of those.
part of night

spec fn has_only_added_to_diary(before: Night, after: Night) -> Bool {
  before.diary.is_prefix_of(after.diary)
}

spec fn has_written_nothing_after_morning(before: Night, after: Night) -> Bool {
  before.diary.last()?.happening != :morning or after.diary == before.diary
}

// The morning's entry is the last.
fn Night.note(edit self, happening: Happening) {
  if @diary.last()?.happening != :morning { @diary.push(Entry { time: @time, happening }) }
}

spec fn is_staying(visits: Map<Guest, Visit>, guest: Guest) -> Bool {
  visits.get(guest) is some(visit) and visit.left_at is none
}

spec fn seconds_in_bed(visits: Map<Guest, Visit>, guest: Guest) -> Int {
  visits.get(guest)?.seconds else 0
}

// Until seven, the guests who have a visit that hasn't ended are just those who are in bed.
spec fn are_just_sleepers_staying(visits: Map<Guest, Visit>, sleepers: [Sleeper]) -> Bool {
  every guest: Guest { is_staying(visits, guest) == is_in_bed(sleepers, guest) }
}

// Only being in bed before seven starts a visit, and nothing erases one.
spec fn has_started_visits_only_in_bed(before: Night, after: Night) -> Bool {
  every guest: Guest {
    after.visits.has(guest)
      == (before.visits.has(guest) or (before.time < 9 * 3600 and is_in_bed(after.sleepers, guest)))
  }
}

// A visit gains what the clock does while its guest is in bed, and nothing else.
spec fn has_counted_time_in_bed(before: Night, after: Night) -> Bool {
  every guest: Guest {
    seconds_in_bed(after.visits, guest)
      == seconds_in_bed(before.visits, guest)
        + if is_in_bed(before.sleepers, guest) { after.time - before.time } else { 0 }
  }
}

// At seven, everyone with a visit has written one review, and nobody else has.
spec fn is_one_review_for_each_visit(reviews: [Review], visits: Map<Guest, Visit>) -> Bool {
  every guest: Guest {
    reviews.count(review => review.guest == guest) == if visits.has(guest) { 1 } else { 0 }
  }
}

// There are no reviews until seven, and each tells of its own guest's visit.
spec fn are_reviews_of_finished_visits(
  reviews: [Review],
  visits: Map<Guest, Visit>,
  time: Time,
) -> Bool {
  every review in reviews {
    time == 9 * 3600 and visits.get(review.guest) == review.visit
  }
}

// Nobody gives a rating after less than an hour in bed.
spec fn are_short_stays_unrated(reviews: [Review], visits: Map<Guest, Visit>) -> Bool {
  every review in reviews {
    seconds_in_bed(visits, review.guest) >= 3600 or review.stars() is none
  }
}

spec fn has_kept_reviews_after_seven(before: Night, after: Night) -> Bool {
  before.time < 9 * 3600 or after.reviews == before.reviews
}

// Counts a second into each visit, and has the reviews written if that makes it seven.
fn Night.move_clock(edit self) {
  proved require @time < 9 * 3600
  claim identical(self, Night {
    ..old self,
    time: old @time + 1,
    visits: @visits,
    reviews: @reviews,
    is_hurried: @is_hurried,
    diary: @diary,
  })

  claim every sleeper in @sleepers { has_counted_second_awake(old self, self, sleeper.guest) }

  count_second(edit @visits, @awake_until, @time)
  @time += 1
  if @time == hours.morning {
    @reviews = guest_book(@visits, @diary)
    @is_hurried = false
    @note(:morning)
  }
}

// How a weekend begins, and what each of its nights hands on to the next.
part of night

// A weekend begins on a full mattress that has no hole.
pub fn friday(number: WeekendNumber) -> Night {
  claim result.weekend is some(begun) and begun.number == number and begun.day == :friday
  claim result.time == 0 and patches_in_tin(result.bed.air) == 3
  claim result.bed.air.pumped == 128_400 and result.bed.air.escaped == 0
  claim every chamber in result.bed.air.chambers { chamber.seal == :whole }

  weekend = Weekend(number)
  settled(Mattress(), weekend.day.guests(), weekend)
}

// The night that follows this one in its weekend, on the mattress as it now stands or topped up.
pub fn Night.next(self, should_top_up: Bool = false) -> Night? {
  claim (result is not none) == (@time == 9 * 3600 and @weekend is some(now) and now.day != :sunday)
  claim if result is some(next) and @weekend is some(now) {
    next.time == 0
      and next.weekend is some(then)
      and then.number == now.number
      and Int(then.day) == Int(now.day) + 1
      and then.earlier_stars == now.earlier_stars + [@stars()]
  }

  // Going on makes or loses no hole or patch, and no air except what a top-up adds.
  claim if result is some(next) {
    if should_top_up {
      is_topped_up(@bed.air, next.bed.air)
    } else {
      has_same_contents(@bed.air, next.bed.air)
    }
  }

  // It costs no patch from the tin, and nobody any sleep.
  claim if result is some(next) {
    patches_in_tin(next.bed.air) == patches_in_tin(@bed.air) and is_unwoken(next)
  }

  // No strain is carried over, and nobody has yet felt the floor.
  claim if result is some(next) {
    next.strains.all(seconds => seconds == 0)
      and next.sleepers.all(sleeper => sleeper.rest.touches == 0)
  }

  if not @is_over() { return none }
  weekend = try (try @weekend).next_day(@stars())
  var bed = @bed
  if should_top_up { bed.top_up() }
  settled(bed, weekend.day.guests(), weekend)
}

// The stars in tonight's book, which has none until seven.
fn Night.stars(self) -> Int { @reviews.filter_map(review => review.stars()).sum() }

// What each of a weekend's nights has earned so far, up to and including this one.
pub fn Night.stars_by_day(self) -> List<Int> {
  weekend = @weekend else return []
  weekend.earlier_stars + [@stars()]
}

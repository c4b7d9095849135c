// In a weekend, a chamber opens by itself when a seam gives way, or when its patch has strained for
// five minutes and peels.
part of night

spec fn is_strain_for_each_chamber(strains: [Int]) -> Bool {
  strains.size == air.chamber_count and every seconds in strains { seconds >= 0 }
}

spec fn has_strained_no_faster_than_clock(before: Night, after: Night) -> Bool {
  every chamber in 0..air.chamber_count {
    after.strains[chamber] <= before.strains[chamber] + after.time - before.time
  }
}

// No hole has closed. One has opened only by a seam as the clock reached its minute, or by a patch
// that has had time to strain for five minutes.
spec fn has_opened_only_by_wear(before: Night, after: Night) -> Bool {
  every chamber in 0..air.chamber_count {
    seal_of(after, chamber) == seal_of(before, chamber)
      or (seal_of(after, chamber) == :holed and may_open(before, after.time, chamber))
  }
}

// Whether a chamber could open by itself, between this night's time and a later one.
spec fn may_open(night: Night, later: Time, chamber: ChamberIndex) -> Bool {
  night.weekend is some(current)
    and (current.has_seam_between(chamber, night.time, later)
      or (seal_of(night, chamber) == :patched
        and night.strains[chamber] + later - night.time >= 5 * 60))
}

// A patch's strain has grown by a second if its pressure is above 1,200, and otherwise has ended.
// The chamber has opened just if that makes five minutes, or one of tonight's seams is due.
spec fn has_worn(before: Night, after: Night, chamber: ChamberIndex) -> Bool {
  is_strained = seal_of(before, chamber) == :patched and after.bed.air.pressure(chamber) > 1200
  is_due =
    after.weekend is some(current) and current.has_seam_between(chamber, after.time - 1, after.time)
  after.strains[chamber] == (if is_strained { before.strains[chamber] + 1 } else { 0 })
    and seal_of(after, chamber)
      == if is_due or after.strains[chamber] >= 5 * 60 { :holed } else { seal_of(before, chamber) }
}

spec fn is_unworn(before: Night, after: Night, chamber: ChamberIndex) -> Bool {
  after.bed.air.chambers[chamber] == before.bed.air.chambers[chamber]
    and after.strains[chamber] == before.strains[chamber]
}

spec fn seal_of(night: Night, chamber: ChamberIndex) -> air.Seal {
  night.bed.air.chambers[chamber].seal
}

pub fn Night.is_straining(self, chamber: ChamberIndex) -> Bool {
  @weekend is not none
    and @bed.air.chambers[chamber].seal == :patched
    and @bed.air.pressure(chamber) > straining_pressure
}

fn Night.wear_mattress(edit self) {
  proved require @weekend is not none
  claim identical(self, Night {
    ..old self,
    bed: @bed,
    strains: @strains,
    is_hurried: @is_hurried,
    diary: @diary,
  })

  claim @bed.air.pumped == old @bed.air.pumped and @bed.air.escaped == old @bed.air.escaped
  claim every chamber in 0..air.chamber_count { has_worn(old self, self, chamber) }

  for chamber in 0..air.chamber_count {
    invariant every done in 0..chamber { has_worn(old self, self, done) }
    invariant every later in chamber..air.chamber_count { is_unworn(old self, self, later) }

    @wear(chamber)
  }
}

// Gives a chamber the second of wear that has just passed.
fn Night.wear(edit self, chamber: ChamberIndex) {
  claim identical(self, Night {
    ..old self,
    bed: @bed,
    strains: @strains,
    is_hurried: @is_hurried,
    diary: @diary,
  })

  claim @bed.air.pumped == old @bed.air.pumped and @bed.air.escaped == old @bed.air.escaped
  claim if @weekend is not none { has_worn(old self, self, chamber) }
  claim every other in 0..air.chamber_count { other == chamber or is_unworn(old self, self, other) }

  weekend = @weekend else return
  @strains[chamber] = if @is_straining(chamber) { @strains[chamber] + 1 } else { 0 }
  is_splitting = weekend.has_seam(chamber, @time)
  if (is_splitting or @strains[chamber] >= peeling_seconds) and @bed.prick(chamber) {
    @note(if is_splitting { :split(chamber) } else { :peeled(chamber) })
    @is_hurried = false
  }
}

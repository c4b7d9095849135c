// The air in the mattress, counted in whole units. Other files can read it, but they can move it
// only by `share`, `leak` and `pump`, and each of those claims which way it goes.

pub const chamber_count = 12

// Opening n joins chamber n to the one on its right.
pub const opening_count = chamber_count - 1

// The pump's hose goes into this chamber.
pub const inlet = 0

// Pressures are measured from the bedroom's, which is 0.
pub const pump_pressure = 1500

// Each kind of gap lets one unit through for this much difference in pressure, rounded up.
const opening_resistance = 9
const hose_resistance = 8
const hole_resistance = 140

pub type Units = Int where it >= 0
pub type ChamberIndex = Int where 0 <= it < chamber_count
pub type OpeningIndex = Int where 0 <= it < opening_count
pub type Seal = whole | holed | patched

// `space` is how many units would fit in the chamber's present shape without being squeezed.
pub data Chamber { units: Units, space: Units, seal: Seal = :whole }

// A chamber with space to spare goes limp, so its pressure is never below the bedroom's.
pub fn Chamber.pressure(self) -> Units {
  claim if @units > @space { @space + result == @units } else { result == 0 }

  max(@units - @space, 0)
}

pub spec fn is_leaking(chamber: Chamber) -> Bool {
  chamber.seal == :holed and chamber.units > chamber.space
}

pub type Air {
  pub readonly chambers: List<Chamber>,
  pub readonly pumped: Units,
  pub readonly escaped: Units,
  pub readonly patches_used: Int = 0,
  pub readonly patches_lost: Int = 0,
}
  claim @chambers.size == chamber_count
  // What's inside always equals what was pumped in minus what escaped.
  claim @chambers.sum(chamber => chamber.units) == @pumped - @escaped
  // Every patch that's been used is either still on or lost.
  claim @patches_lost >= 0
  claim @chambers.count(chamber => chamber.seal == :patched) == @patches_used - @patches_lost
  // Each of these covers any method that's added later too.
  claim every method except [share, leak, pump] {
    every i in 0..chamber_count { gain(old self, self, i) == 0 }
  }
  claim every method except [pump] { @pumped == old @pumped }
  claim every method except [leak] { @escaped == old @escaped }
  // Only `prick` makes a hole, and only `patch` closes one.
  claim every method except [prick, patch] { has_same_seals(old self, self) }
  claim every method except [patch] { @patches_used == old @patches_used }
  // Nothing that moves air can make the pressures look right by changing a chamber's shape.
  claim every method except [reshape] {
    every i in 0..chamber_count { @chambers[i].space == old @chambers[i].space }
  }

// A mattress that was pumped up before bedtime, with the same amount in every chamber.
pub fn Air.new(units_each: u16) -> Air {
  claim result.escaped == 0 and result.patches_used == 0
  claim every chamber in result.chambers { chamber.units == units_each and chamber.seal == :whole }

  chambers = List.filled(chamber_count, Chamber { units: units_each, space: units_each })
  Air { chambers, pumped: Int(units_each) * chamber_count, escaped: 0 }
}

pub fn Air.inside(self) -> Int {
  claim result == @pumped - @escaped

  @chambers.sum(chamber => chamber.units)
}

pub fn Air.pressure(self, index: ChamberIndex) -> Units {
  claim result == max(@chambers[index].units - @chambers[index].space, 0)

  @chambers[index].pressure()
}

// Squeezes a chamber or lets it swell. That changes its pressure, but moves no air.
pub fn Air.reshape(edit self, index: ChamberIndex, space: Units) {
  claim every i in 0..chamber_count {
    @chambers[i].space == if i == index { space } else { old @chambers[i].space }
  }

  @chambers[index].space = space
}

// Lets some air through an opening. Returns how much went to the right, which is negative if it
// went to the left.
pub fn Air.share(edit self, opening: OpeningIndex) -> Int {
  spec drop_before = old @pressure(opening) - old @pressure(opening + 1)

  // Air goes only toward the lower pressure, and never so much that the two change places.
  claim if result > 0 {
    drop_before > 0 and @pressure(opening) >= @pressure(opening + 1)
  }

  claim if result < 0 {
    drop_before < 0 and @pressure(opening) <= @pressure(opening + 1)
  }

  claim if result == 0 { -1 <= drop_before <= 1 }
  claim gain(old self, self, opening) == -result and gain(old self, self, opening + 1) == result
  claim every i in 0..chamber_count {
    i == opening or i == opening + 1 or gain(old self, self, i) == 0
  }

  drop = @pressure(opening) - @pressure(opening + 1)
  amount = min(drop.abs().ceil_div(opening_resistance), drop.abs() / 2)
  moved = if drop > 0 { amount } else { -amount }
  @chambers[opening].units -= moved
  @chambers[opening + 1].units += moved
  moved
}

// Lets a second's worth of air out of a chamber, if it has a hole.
pub fn Air.leak(edit self, index: ChamberIndex) {
  spec was_leaking = is_leaking(old @chambers[index])
  claim if was_leaking { @escaped > old @escaped } else { @escaped == old @escaped }

  // Only the air that's under pressure can leave.
  claim @escaped - old @escaped <= old @pressure(index)
  claim every i in 0..chamber_count { i == index or gain(old self, self, i) == 0 }

  if @chambers[index].seal != :holed { return }
  lost = @pressure(index).ceil_div(hole_resistance)
  @chambers[index].units -= lost
  @escaped += lost
}

// Opens the hose to the pump for a moment. A valve stops air from going back up it.
pub fn Air.pump(edit self) {
  spec is_pump_higher = pump_pressure > old @pressure(inlet)
  claim if is_pump_higher { @pumped > old @pumped } else { @pumped == old @pumped }
  claim if is_pump_higher { @pressure(inlet) <= pump_pressure }
  claim every i in 0..chamber_count { i == inlet or gain(old self, self, i) == 0 }

  added = max(pump_pressure - @pressure(inlet), 0).ceil_div(hose_resistance)
  @chambers[inlet].units += added
  @pumped += added
}

// Opens a hole, even through a patch, which is then lost. Returns false if there's one already.
pub fn Air.prick(edit self, index: ChamberIndex) -> Bool {
  claim result == (old @chambers[index].seal != :holed)
  claim is_resealed(old self, self, index, :holed)

  if @chambers[index].seal == :patched { @patches_lost += 1 }
  replace(edit @chambers[index].seal, :holed) != :holed
}

// Returns false if there was no hole to patch.
pub fn Air.patch(edit self, index: ChamberIndex) -> Bool {
  claim result == (old @chambers[index].seal == :holed)
  claim if result { is_resealed(old self, self, index, :patched) } else { self == old self }
  claim @patches_used == old @patches_used + if result { 1 } else { 0 }

  if @chambers[index].seal != :holed { return false }
  @chambers[index].seal = :patched
  @patches_used += 1
  true
}

spec fn gain(before: Air, after: Air, index: ChamberIndex) -> Int {
  after.chambers[index].units - before.chambers[index].units
}

pub spec fn has_same_seals(before: Air, after: Air) -> Bool {
  after.patches_used == before.patches_used
    and after.patches_lost == before.patches_lost
    and every i in 0..chamber_count { after.chambers[i].seal == before.chambers[i].seal }
}

// The ledger, the holes and the patches are the same, though air may have moved between chambers.
pub spec fn has_same_contents(before: Air, after: Air) -> Bool {
  after.pumped == before.pumped
    and after.escaped == before.escaped
    and after.chambers.sum(chamber => chamber.units)
      == before.chambers.sum(chamber => chamber.units)
    and has_same_seals(before, after)
}

// One chamber now has this seal, and neither the others nor any air has changed.
pub spec fn is_resealed(before: Air, after: Air, index: ChamberIndex, seal: Seal) -> Bool {
  after.chambers == before.chambers.with_item_at(index, Chamber { ..before.chambers[index], seal })
    and after.pumped == before.pumped
    and after.escaped == before.escaped
}

// When a sleeper turns over. Times are seconds on the bedroom's clock.

// The first touch of the floor is a shock, so nobody puts up with it for long.
const shock_seconds = 100

// After this long clear of the floor, a sleeper forgets that they touched it.
const forgetting_seconds = 300

pub type Side = left | right
pub type Stir = touched_floor | turned_over

// What a sleeper has felt since they touched the floor.
type Ache { seconds_on_floor: Int = 0, seconds_clear: Int = 0 }

pub type Rest {
  pub readonly side: Side,
  pub readonly touches: Int = 0,
  pub readonly turns: Int = 0,
  ache: Ache? = none,
}
  // Every turn has a touch of its own, and so does an ache that hasn't led to a turn yet.
  claim 0 <= @turns <= @touches
  claim if @ache is not none { @turns < @touches }

pub fn Rest.new(side: Side) -> Rest {
  claim result.side == side and result.touches == 0

  Rest { side }
}

// `patience` is how long this sleeper will lie on the floor once the first shock is over.
pub fn Rest.pass_second(edit self, is_on_floor: Bool, patience: Int) -> Stir? {
  // A sleeper turns only while on the floor, and after an earlier touch that no turn has used.
  claim if @side != old @side { is_on_floor and old @touches > old @turns }
  claim @touches == old @touches or (is_on_floor and @touches == old @touches + 1)
  claim @turns == old @turns + (if @side != old @side { 1 } else { 0 })
  claim (result == :turned_over) == (@side != old @side)
  claim (result == :touched_floor) == (@touches != old @touches)

  ache = @ache else {
    if not is_on_floor { return none }
    @ache = Ache {}
    @touches += 1
    return :touched_floor
  }

  if not is_on_floor {
    seconds_clear = ache.seconds_clear + 1
    @ache = if seconds_clear < forgetting_seconds { Ache { ..ache, seconds_clear } } else { none }
    return none
  }

  seconds_on_floor = ache.seconds_on_floor + 1
  if seconds_on_floor < (if @turns == 0 { shock_seconds } else { patience }) {
    @ache = Ache { seconds_on_floor }
    return none
  }

  @ache = none
  @side = if @side == :left { :right } else { :left }
  @turns += 1
  :turned_over
}

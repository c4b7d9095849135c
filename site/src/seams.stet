// Where and when the mattress's seams give way, which depends only on the weekend's number.
import random
import ./air { ChamberIndex, chamber_count }
import ./hours { Time }

pub const seams_per_night = 2
const seams_per_weekend = 3 * seams_per_night

// These are minutes since bedtime, for 10:10 pm and 3:00 am.
const earliest_minute = 10
const latest_minute = 300

pub type WeekendNumber = Int where it >= 1
pub data Seam { chamber: ChamberIndex, time: Time }

const first_weekend: List<Seam> = [
  Seam { chamber: 3, time: 20 * 60 },
  Seam { chamber: 8, time: 180 * 60 },
  Seam { chamber: 1, time: 60 * 60 },
  Seam { chamber: 10, time: 150 * 60 },
  Seam { chamber: 6, time: 90 * 60 },
  Seam { chamber: 4, time: 270 * 60 },
]

// Friday's two come first, then Saturday's and Sunday's.
pub fn seams_of(number: WeekendNumber) -> List<Seam> {
  claim result.size == 6
  claim every seam in result { seam.time % 60 == 0 and 10 * 60 <= seam.time <= 5 * 3600 }
  claim every night in 0..3 { result[2 * night].time < result[2 * night + 1].time }
  claim every later in 0..6 {
    every earlier in 0..later { result[earlier].chamber != result[later].chamber }
  }

  // Friday's first seam is in an odd chamber and an even one by turns, so no weekend repeats the
  // last.
  claim result[0].chamber % 2 == number % 2

  if number == 1 { return first_weekend }
  var rng = random.new(number)
  var chambers: List<ChamberIndex> = [0, 1, 2, 3, 4, 5, 6, 7, 8, 9, 10, 11]
  chambers.swap(0, 2 * rng.below(chamber_count / 2) + number % 2)
  for index in 1..seams_per_weekend {
    invariant every later in 0..12 {
      every earlier in 0..later { chambers[earlier] != chambers[later] }
    }

    chambers.swap(index, index + rng.below(chamber_count - index))
  }

  minutes = [two_minutes(edit rng), two_minutes(edit rng), two_minutes(edit rng)]
  List.filled_by(seams_per_weekend, index => {
    (earlier, later) = minutes[index / seams_per_night]
    Seam { chamber: chambers[index], time: 60 * if index % 2 == 0 { earlier } else { later } }
  })
}

// Any two different minutes are as likely as any others. The earlier comes first.
fn two_minutes(edit rng: random.Rng) -> (Int, Int) {
  one = earliest_minute + rng.below(latest_minute - earliest_minute + 1)
  other = earliest_minute + rng.below(latest_minute - earliest_minute)
  if other < one { (other, one) } else { (one, other + 1) }
}

// Each seam's chamber, counted from 1, and its time. Friday's two come first.
fn schedule_of(number: WeekendNumber) -> List<Text> {
  seams_of(number).map(seam => "{seam.chamber + 1} at {hours.clock_text(seam.time)}")
}

test "weekend 1 has the seams that were chosen for it by hand" {
  expect schedule_of(1) == [
    "4 at 10:20 pm",
    "9 at 1:00 am",
    "2 at 11:00 pm",
    "11 at 12:30 am",
    "7 at 11:30 pm",
    "5 at 2:30 am",
  ]
}

test "weekend 2 always draws the same seams" {
  expect schedule_of(2) == [
    "1 at 11:13 pm",
    "9 at 1:18 am",
    "4 at 1:07 am",
    "10 at 1:48 am",
    "3 at 11:53 pm",
    "7 at 1:46 am",
  ]
}

test "later weekends are all different, and use every chamber and minute for their seams" {
  weekends = List.filled_by(2000, index => seams_of(index + 1))
  expect Set.of(weekends).size == 2000
  for index in 0..6 {
    expect Set.of(weekends.map(seams => seams[index].chamber)).size == 12
  }

  times = Set.of(weekends.flat_map(seams => seams.map(seam => seam.time)))
  expect times.size == 291 and times.has(10 * 60) and times.has(5 * 3600)
}

test "weekend 1 has the seams that the ticket lists" {
  expect seams_of(1).map(seam => "{seam.chamber + 1} at {hours.clock_text(seam.time)}") == [
    "4 at 10:20 pm",
    "9 at 1:00 am",
    "2 at 11:00 pm",
    "11 at 12:30 am",
    "7 at 11:30 pm",
    "5 at 2:30 am",
  ]
}

test "later weekends are all different, and use every chamber and minute for their seams" {
  weekends = List.filled_by(2000, index => seams_of(index + 1))
  expect Set.of(weekends).size == 2000
  for index in 0..6 {
    expect Set.of(weekends.map(seams => seams[index].chamber)).size == 12
  }

  times = Set.of(weekends.flat_map(seams => seams.map(seam => seam.time)))
  expect times.size == 291 and times.has(10 * 60) and times.has(5 * 3600)
}

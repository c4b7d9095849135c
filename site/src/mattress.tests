pub fn let_all_air_out(edit mattress: Mattress) {
  mattress.air = Air(0)
  fit_to_shape(edit mattress.air, mattress.points)
}

fn press_left_end(edit mattress: Mattress, steps: Int) {
  for _ in 0..steps {
    for index in 0..8 { mattress.bear(index, 1000.0) }
    mattress.step()
  }
}

test "a new mattress has the space that its shape calls for" {
  expect Mattress().air.chambers.all(chamber => chamber.space == 10_000)
}

test "a full mattress that's left alone stays level" {
  var mattress = Mattress()
  for _ in 0..480 { mattress.step() }
  expect mattress.points.all(point => point.height.is_near(160.0, 0.01))
  expect mattress.flows.all(flow => flow == 0)
}

test "a push at one end rises at the other, a moment later" {
  var mattress = Mattress()
  press_left_end(edit mattress, 48)
  expect mattress.height_at(40.0) < 145.0
  expect mattress.height_at(820.0) < 160.5

  press_left_end(edit mattress, 1440)
  expect mattress.height_at(820.0) > 170.0
}

test "a dent fills in again" {
  var mattress = Mattress()
  press_left_end(edit mattress, 960)
  for _ in 0..2400 { mattress.step() }
  expect mattress.points.all(point => point.height.is_near(160.0, 2.0))
}

type AtMostFull = Int where 0 <= it <= 10_700

test "topping up leaves a mattress full and level, however flat, dented and holed it was" (
  units_each: AtMostFull,
  holes: List<ChamberIndex>,
  pressed_steps: u8,
) {
  var mattress = Mattress()
  mattress.air = Air(u16(units_each))
  fit_to_shape(edit mattress.air, mattress.points)
  for chamber in holes { _ = mattress.prick(chamber) }
  press_left_end(edit mattress, 4 * Int(pressed_steps))

  mattress.top_up()
  expect 128_400 <= mattress.air.inside() <= 131_400 and mattress.air.escaped == 0
  expect mattress.points.all(point => point.height.is_near(160.0, 2.0))
}

test "topping up fills a mattress that has no air at all, and twelve holes" {
  var mattress = Mattress()
  let_all_air_out(edit mattress)
  for chamber in 0..12 { expect mattress.prick(chamber) }
  for _ in 0..4800 { mattress.step() }
  expect mattress.points.all(point => point.height == 0.0)

  mattress.top_up()
  expect 128_400 <= mattress.air.pumped <= 131_400 and mattress.air.escaped == 0
  expect mattress.air.chambers.all(chamber => chamber.seal == :holed)
}

test "topping up neither adds to a mattress that's full enough nor lets any out" {
  var mattress = Mattress()
  for _ in 0..each(0, 2000) {
    mattress.pump()
    mattress.step()
  }

  inside = mattress.air.inside()
  mattress.top_up()
  expect mattress.air.inside() == inside and (inside == 128_400 or inside > 131_400)
}

test "a patch goes on the nearest hole, if that's no more than a chamber away" {
  var mattress = Mattress()
  for chamber in [3, 5, 6] { _ = mattress.prick(chamber) }
  for (x, hole) in [(141.0, 3), (310.0, 3), (320.0, 5), (415.0, 5), (425.0, 6), (559.0, 6)] {
    expect mattress.hole_near(x) == hole
  }

  expect mattress.hole_near(139.0) is none and mattress.hole_near(561.0) is none
}

expect [-50.0, 0.0, 69.0, 70.0, 839.0, 2000.0].map(x => Int(chamber_at(x))) == [0, 0, 0, 1, 11, 11]

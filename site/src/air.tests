fn units(air: Air) -> List<Int> { air.chambers.map(chamber => Int(chamber.units)) }

test "a squeezed chamber sends air to both of its neighbors" {
  var air = Air(1000)
  air.reshape(1, 100)
  expect air.share(0) == -100
  expect air.share(1) == 89
  expect units(air)[..4] == [1100, 811, 1089, 1000]
}

test "air follows pressure, even into a chamber that holds more" {
  var air = Air(1000)
  air.reshape(0, 100)
  expect air.share(0) == 100
  expect air.share(0) == 78
  expect units(air)[..2] == [822, 1178]
}

test "a hole leaks only under pressure, and only until it's patched" {
  var air = Air(1000)
  expect air.prick(3)
  air.leak(3)
  expect air.escaped == 0

  air.reshape(3, 400)
  air.leak(3)
  expect air.escaped == 5

  expect air.patch(3)
  air.leak(3)
  expect (air.pumped, air.escaped, air.inside()) == (12_000, 5, 11_995)
}

test "a patch needs a hole, and can be pricked in its turn" {
  var air = Air(1000)
  expect not air.patch(0)
  expect air.prick(0)
  expect not air.prick(0)
  expect air.patch(0)
  expect not air.patch(0)
  expect air.prick(0)
}

test "the pump stops when the chamber is as hard as it is" {
  var air = Air(1000)
  for _ in 0..500 { air.pump() }
  expect air.pressure(inlet) == 1500
  expect air.pumped == 13_500
}

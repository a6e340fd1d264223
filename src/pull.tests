import ./samples { one_tray, pulled, seesaw }

test "the limit is on each tray by itself, toward +z or -z" {
  magnet = pulled(seesaw(0.0), [1.0, -1.0])
  expect is_within(magnet, [3, 3], 3.5)
  expect not is_within(magnet, each([4, 0], [0, 4], [4, 4]), 3.5)
  expect is_within(magnet, [10, 10], none)
}

test "plates that pull opposite ways in one tray cancel" {
  magnet = pulled(one_tray(0.0), [1.0, -2.0])
  expect is_within(magnet, [10, 5], 0.001)
  expect not is_within(magnet, each([10, 4], [9, 5]), 0.5)
}

test "a pull may equal the limit, but not pass it by the least amount" {
  magnet = pulled(seesaw(0.0), [each(1.0, -1.0), 0.0])
  newtons = net_pull(magnet, [0], [3, 0]).abs()
  expect is_within(magnet, [3, 0], newtons)
  expect not is_within(magnet, [3, 0], F64.from_bits(newtons.bits() - 1))
}

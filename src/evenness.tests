import ./samples { seesaw }

expect spread([3, -2, 7, 7]) == 9

test "centering keeps every femtotesla, even of a 50 tesla field" {
  level = each(0, 50_000_000_000_000_000)
  expect centered([level + 1, level + 2, level + 6], 2.0) == [-1.0, -0.5, 1.5]
}

test "a field beats the present one by as little as a femtotesla, at any level, but not by a tie" {
  magnet = seesaw(4.0)
  level = each(0, -7, 1_000_000_000_000_000)
  expect beats_present(magnet, [level, level + 3_999_999_999])
  expect not beats_present(magnet, [level, level + each(4_000_000_000, 4_000_000_001)])
}

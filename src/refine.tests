import ./samples { free, one_tray, pulled, scanner, seesaw }

test "it walks to the best count, and stops at a full or an empty pocket" {
  expect refine(seesaw(4.0), free, [0, 0]) == [4, 0]
  expect refine(seesaw(100.0, left_plates: 3), free, [0, 3]) == [10, 0]
}

// Either plate alone would tilt the field.
test "it drops a pair of plates that cancel each other" {
  expect refine(seesaw(0.0), Prices { iron: 1.0, rework: 0.0 }, [3, 3]) == [0, 0]
}

test "it leaves a pocket shut unless opening it pays" {
  expect refine(seesaw(4.0), Prices { iron: 0.0, rework: 3.8 }, [4, 0]) == [4, 0]
  expect refine(seesaw(4.0), Prices { iron: 0.0, rework: 3.9 }, [4, 0]) == [0, 0]
}

test "the answer costs no more than the start, and no one plate improves it" {
  (magnet, ideal) = scanner(each(0..3))
  prices = Prices { iron: 100.0, rework: each(0.0, 0.5) }
  counts = refine(magnet, prices, ideal)
  total = prices.total(magnet, counts)
  expect total <= prices.total(magnet, ideal)

  for at, count in counts {
    expect 0 <= count <= 10
    for nearby in max(count - 1, 0)..=min(count + 1, 10) {
      var other = copy counts
      other[at] = nearby
      expect prices.total(magnet, other) > total - least_gain
    }
  }
}

test "it stops at the pull limit, and another tray makes up for it" {
  magnet = pulled(seesaw(4.0, left_plates: 1), [each(1.0, -1.0), 1.0])
  expect refine(magnet, free, [each(0, 9), 1], Limit(magnet, 2.5)) == [2, 0]
}

test "one plate is balanced by several that pull the other way" {
  magnet = pulled(one_tray(9.0), [1.0, -3.0])
  expect refine(magnet, free, [0, 0], Limit(magnet, 0.5)) == [9, 3]
}

test "a change that the limit needs is kept at any price, and others aren't" {
  magnet = pulled(seesaw(-4.0, right_plates: 5), [1.0, 0.1])
  prices = Prices { iron: 0.0, rework: 100.0 }
  expect refine(magnet, prices, each([5, 0], [3, 2]), Limit(magnet, 3.5)) == [1, 0]
}

// Taking two plates from the right tilts the field, and it takes three from the left to gain.
test "a change is kept at any price if mending a tray would otherwise spoil the field" {
  magnet = pulled(seesaw(1.0, right_plates: 5, left_plates: 5), [1.0, 0.1])
  prices = Prices { iron: 0.0, rework: 100.0 }
  expect refine(magnet, prices, [3, 2], Limit(magnet, 3.5)) == [3, 2]
  expect refine(magnet, prices, [3, 2], Limit(magnet, 5.5)) == [5, 5]
}

import ./samples { scanner, seesaw }

const free = Prices { iron: 0.0, rework: 0.0 }

test "it walks to the best count, and stops at a full or an empty pocket" {
  expect refine(seesaw(4.0), free, [0, 0]) == [4, 0]
  expect refine(seesaw(100.0, left_plates: 3), free, [0, 3]) == [10, 0]
}

// Either plate alone would tilt the field.
test "it drops a pair of plates that cancel each other" {
  expect refine(seesaw(0.0), Prices { iron: 1.0, rework: 0.0 }, [3, 3]) == [0, 0]
}

test "it leaves a pocket shut unless opening it pays" {
  expect refine(seesaw(4.0), Prices { iron: 0.0, rework: 3.8 }, [4, 0]) == [4, 0]
  expect refine(seesaw(4.0), Prices { iron: 0.0, rework: 3.9 }, [4, 0]) == [0, 0]
}

test "the answer costs no more than the start, and no one plate improves it" {
  (magnet, ideal) = scanner(each(0..3))
  prices = Prices { iron: 100.0, rework: each(0.0, 0.5) }
  counts = refine(magnet, prices, ideal)
  total = prices.total(magnet, counts)
  expect total <= prices.total(magnet, ideal)

  for at, count in counts {
    expect 0 <= count <= 10
    for nearby in max(count - 1, 0)..=min(count + 1, 10) {
      var other = copy counts
      other[at] = nearby
      expect prices.total(magnet, other) > total - least_gain
    }
  }
}

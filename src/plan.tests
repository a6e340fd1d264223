import ./evenness { spread }
import ./samples { pocket, pulled, reading, seesaw, unit_plate }

test "counts that even the field are adopted" {
  magnet = seesaw(4.0, right_plates: 1, left_plates: 3)
  plan = Plan(magnet, [3, 1])
  expect plan.counts == [3, 1]
  expect plan.instruction(0) == :add(2)
  expect plan.instruction(1) == :remove(2)
  expect magnet.ppm(spread(plan.field)).is_near(4.0 - 4.0 * 26.0 / 27.0, 1e-6)
}

test "counts that spoil the field, or only tie with it, leave the trays alone" {
  magnet = seesaw(4.0, right_plates: 1, left_plates: 3)
  plan = Plan(magnet, each([0, 3], [10, 0], [2, 4]))
  expect plan.counts == [1, 3]
  expect plan.field == magnet.present_field
  expect plan.instruction(each(0, 1)) == :leave
}

test "counts that leave a tray over the limit aren't adopted, even if they don't touch it" {
  magnet = pulled(seesaw(4.0, right_plates: 1, left_plates: 3), [1.0, -1.0])
  expect Plan(magnet, [2, 2], 2.5).counts == [2, 2]
  expect Plan(magnet, each([3, 2], [2, 3]), 2.5).counts == [1, 3]
}

test "counts that keep the limit aren't adopted unless they even the field" {
  magnet = pulled(seesaw(0.0, right_plates: 1, left_plates: 3), [1.0, -1.0])
  expect Plan(magnet, each([1, 2], [0, 2]), 2.5).counts == [1, 3]
}

// A plan is all that the report can print, and this module is the only way to make one. So its
// rules hold whatever counts the search proposes.

import ./evenness { beats_present, is_more_even }
import ./magnet { Magnet }
import ./plate { Positive }
import ./pull { is_within }
import ./survey { Pocket }

pub type Plan {
  pub readonly magnet: read Magnet,
  pub readonly counts: List<Int>,    // The plates in each pocket afterward.
  pub readonly field: List<Int>,     // The field at each point afterward.
  pub readonly max_pull: Positive?,  // The limit on each tray, in newtons.
}
  // Every pocket holds a whole number of plates within its capacity.
  claim fits(@magnet, @counts)

  // The prediction is for those very counts.
  claim @field.size == @magnet.present_field.size
  claim every at, value in @field { value == field_with(@magnet, @counts, at) }

  // The trays are left alone unless the field gets more even.
  claim changes_nothing(@magnet, @counts) or is_more_even(@field, @magnet.present_field)

  // No changes leave a tray over the limit, even a tray that they don't touch.
  claim changes_nothing(@magnet, @counts) or is_within(@magnet, @counts, @max_pull)

pub spec fn fits(magnet: Magnet, counts: [Int]) -> Bool {
  counts.size == magnet.pockets.size
    and every at, count in counts { 0 <= count <= magnet.pockets[at].capacity }
}

// The readings were taken with the present plates in place, so only the differences count.
spec fn field_with(magnet: Magnet, counts: [Int], point: Int) -> Int {
  magnet.present_field[point] + range_list(0, counts.size)
    .sum(at => (counts[at] - magnet.pockets[at].plates) * magnet.effects[at][point])
}

pub spec fn changes_nothing(magnet: Magnet, counts: [Int]) -> Bool {
  every at, count in counts { count == magnet.pockets[at].plates }
}

// The field at each point, if the pockets held these counts.
pub fn predict(magnet: Magnet, counts: [Int]) -> List<Int> {
  require counts.size == magnet.pockets.size
  claim result.size == magnet.present_field.size
  claim every at, value in result { value == field_with(magnet, counts, at) }

  List.filled_by(magnet.present_field.size, point => predict_one(magnet, counts, point))
}

fn predict_one(magnet: Magnet, counts: [Int], point: Size) -> Int {
  require counts.size == magnet.pockets.size, point < magnet.present_field.size
  claim result == field_with(magnet, counts, point)

  var value = magnet.present_field[point]
  for at in 0..counts.size {
    value += (counts[at] - magnet.pockets[at].plates) * magnet.effects[at][point]
  }

  value
}

// Adopts the proposed counts if they beat the present field and keep the limit, and otherwise
// changes nothing.
pub fn Plan.new(magnet: Magnet, proposed: [Int], max_pull: Positive? = none) -> Plan {
  proved require fits(magnet, proposed)
  claim identical(result.magnet, magnet) and identical(result.max_pull, max_pull)
  claim if is_more_even(predict(magnet, proposed), magnet.present_field)
      and is_within(magnet, proposed, max_pull) {
    result.counts == proposed
  } else {
    changes_nothing(magnet, result.counts)
  }

  field = predict(magnet, proposed)
  if beats_present(magnet, field) and is_within(magnet, proposed, max_pull) {
    return Plan { magnet, counts: proposed, field, max_pull }
  }

  present = magnet.present_counts()
  Plan { magnet, counts: present, field: predict(magnet, present), max_pull }
}

pub type Instruction = leave | add(Int) | remove(Int)

// What to do to the pocket with this index.
pub fn Plan.instruction(self, at: Size) -> Instruction {
  require at < @counts.size
  claim is_possible(result, @magnet.pockets[at])
  claim plates_after(result, @magnet.pockets[at]) == @counts[at]

  change = @counts[at] - @magnet.pockets[at].plates
  if change > 0 { :add(change) } else if change < 0 { :remove(-change) } else { :leave }
}

// No plate is removed that isn't there, and none is added that won't fit.
spec fn is_possible(instruction: Instruction, pocket: Pocket) -> Bool {
  match instruction {
    :leave => true
    :add(plates) => 1 <= plates <= pocket.capacity - pocket.plates
    :remove(plates) => 1 <= plates <= pocket.plates
  }
}

spec fn plates_after(instruction: Instruction, pocket: Pocket) -> Int {
  match instruction {
    :leave => pocket.plates
    :add(plates) => pocket.plates + plates
    :remove(plates) => pocket.plates - plates
  }
}

// The pull on a seated tray, and the limit on it. The report and the limit share these figures, so
// they can't differ by a rounding.

import math
import ./magnet { Magnet }
import ./plate { Positive }

// In the order of the pockets file.
pub fn tray_names(magnet: Magnet) -> List<Text> {
  Set.of(magnet.pockets.map(pocket => pocket.tray)).keys()
}

// A tray's pockets, as indexes into the magnet's.
pub fn pockets_of(magnet: Magnet, tray: Str) -> List<Size> {
  all = List.filled_by(magnet.pockets.size, at => Size(at))
  all.filter(at => magnet.pockets[at].tray == tray)
}

// The pull on one plate in a pocket. Where gradients aren't known, this takes the worst case for
// 1 T/m, in which every plate is pulled the same way.
pub fn plate_pull(magnet: Magnet, at: Size) -> F64 {
  magnet.plate.pull(magnet.pockets[at].gradient else 1.0)
}

// The pull on each of these pockets.
fn pulls(magnet: Magnet, pockets: [Size], counts: [Int]) -> List<F64> {
  claim result.size == pockets.size
  claim every index, at in pockets {
    one_plate = magnet.plate.pull(magnet.pockets[at].gradient else 1.0)
    identical(result[index], F64(counts[at]) * one_plate)
  }

  pockets.map(at => F64(counts[at]) * plate_pull(magnet, at))
}

pub fn net_pull(magnet: Magnet, pockets: [Size], counts: [Int]) -> F64 {
  math.sum(pulls(magnet, pockets, counts))
}

// The limit holds toward +z and -z alike, and a pull that's just equal to it is within it.
pub fn is_over_limit(pull: F64, newtons: Positive) -> Bool { not (-newtons <= pull <= newtons) }

pub fn is_tray_within(magnet: Magnet, tray: Str, counts: [Int], max_pull: Positive?) -> Bool {
  newtons = max_pull else return true
  not is_over_limit(net_pull(magnet, pockets_of(magnet, tray), counts), newtons)
}

pub fn is_within(magnet: Magnet, counts: [Int], max_pull: Positive?) -> Bool {
  claim result
    == every pocket in magnet.pockets { is_tray_within(magnet, pocket.tray, counts, max_pull) }

  tray_names(magnet).all(tray => is_tray_within(magnet, tray, counts, max_pull))
}

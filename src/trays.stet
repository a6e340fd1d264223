// Sorts a plan by tray. This decides what's listed and added up, and the report only words it.

import ./magnet { Magnet }
import ./plan { Plan }
import ./plate { Positive }
import ./pull { is_over_limit, net_pull, pockets_of, tray_names }

pub data Tray {
  name: Text,
  pockets: List<Size>,  // All of its pockets, as indexes into the magnet's.
  changed: List<Size>,  // Those that have to be opened.
  plates: i128,         // How many it holds afterward.
  pull_now: F64,
  pull_after: F64,
}

// It's over the limit once the plan has been followed.
pub fn Tray.ends_over(self, max_pull: Positive?) -> Bool {
  max_pull is some(newtons) and is_over_limit(@pull_after, newtons)
}

// Trays and pockets keep the order of the pockets file.
pub fn trays_of(plan: Plan) -> List<Tray> {
  // Every pocket's tray is listed once, and no other tray is.
  claim every pocket in plan.magnet.pockets { result.any(tray => tray.name == pocket.tray) }
  claim every tray in result { plan.magnet.pockets.any(pocket => pocket.tray == tray.name) }
  claim every i, one in result {
    every j, other in result { i == j or one.name != other.name }
  }

  claim every tray in result {
    lists_its_changes(plan, tray) and counts_its_pockets(plan, tray)
  }

  // If there's anything to do, no tray's pull after is over the limit.
  claim if plan.max_pull is some(newtons) and result.any(tray => not tray.changed.is_empty()) {
    every tray in result { -newtons <= tray.pull_after <= newtons }
  }

  tray_names(plan.magnet).map(name => tray_named(plan, name))
}

// Each of its pockets whose count changes is listed, and no other pocket is.
pub spec fn lists_its_changes(plan: Plan, tray: Tray) -> Bool {
  are_in_order(tray.changed, plan.magnet) and every at, pocket in plan.magnet.pockets {
    tray.changed.has(at) == (pocket.tray == tray.name and plan.counts[at] != pocket.plates)
  }
}

// Its plates and pulls are sums over all of its pockets, whether or not they change.
spec fn counts_its_pockets(plan: Plan, tray: Tray) -> Bool {
  magnet = plan.magnet
  are_in_order(tray.pockets, magnet)
    and (every at, pocket in magnet.pockets { tray.pockets.has(at) == (pocket.tray == tray.name) })
    and tray.plates == tray.pockets.sum(at => plan.counts[at])
    and identical(tray.pull_now, net_pull(magnet, tray.pockets, magnet.present_counts()))
    and identical(tray.pull_after, net_pull(magnet, tray.pockets, plan.counts))
}

// They're all pockets of this magnet, and none is there twice.
spec fn are_in_order(pockets: [Size], magnet: Magnet) -> Bool {
  (every at in pockets { at < magnet.pockets.size })
    and every i in 1..pockets.size { pockets[i - 1] < pockets[i] }
}

fn tray_named(plan: Plan, name: Str) -> Tray {
  claim result.name == name and lists_its_changes(plan, result)
  claim counts_its_pockets(plan, result)

  magnet = plan.magnet
  pockets = pockets_of(magnet, name)
  Tray {
    name,
    changed: pockets.filter(at => plan.instruction(at) is not :leave),
    plates: pockets.sum(at => i128(plan.counts[at])),
    pull_now: net_pull(magnet, pockets, magnet.present_counts()),
    pull_after: net_pull(magnet, pockets, plan.counts),
    pockets,
  }
}

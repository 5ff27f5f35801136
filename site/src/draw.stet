// Picks who gets off at a stop. The riders aboard are in groups, by where they boarded.

// Each group gives up its share of the exits, rounded down. The riders who are left over come from
// the groups that are furthest above `ideal`, which is what would remain of each if riders could be
// split. Without that memory, a small group would be rounded down at every stop, and ride to the
// end.
pub fn draw(groups: [Size], exits: Size, ideal: [F64]) -> List<Size> {
  proved require exits <= groups.sum() and ideal.size == groups.size
  claim result.size == groups.size and result.sum() == exits
  claim every at, share in result { share <= groups[at] }

  var shares = rounded_down(groups, exits)
  for drawn in shares.sum(share => Int(share))..exits {
    invariant shares.size == groups.size and shares.sum() == drawn

    shares[most_overdue(groups, shares, ideal)] += 1
  }

  shares
}

fn rounded_down(groups: [Size], exits: Size) -> List<Size> {
  proved require exits <= groups.sum()
  claim result.size == groups.size and result.sum() <= exits
  claim every at, share in result { share <= groups[at] }

  if exits == 0 { return List.filled(groups.size, 0) }
  load = groups.sum(group => Int(group))
  var shares = List<Size>()
  for at, group in groups {
    invariant shares.size == at and shares.sum() * load <= exits * groups[..at].sum()

    shares.push(Int(exits) * group / load)
  }

  shares
}

fn most_overdue(groups: [Size], shares: [Size], ideal: [F64]) -> Size {
  proved require shares.size == groups.size == ideal.size and shares.sum() < groups.sum()
  claim result < groups.size and shares[result] < groups[result]
  claim never panics

  var best: Size? = none, most = 0.0
  for at, group in groups {
    invariant if best is some(found) {
      found < at and shares[found] < groups[found]
    } else {
      shares[..at].sum() >= groups[..at].sum()
    }

    if shares[at] >= group { continue }
    excess = F64(group - shares[at]) - ideal[at]
    if best is none or excess > most { (best, most) = (at, excess) }
  }

  best else panic("somebody is still aboard")
}

// What would remain of each group after these exits, if riders could be split.
pub fn thinned(ideal: [F64], exits: Size, load: Int) -> List<F64> {
  staying = if load == 0 { 0.0 } else { F64(load - exits) / F64(load) }
  ideal.map(group => group * staying)
}

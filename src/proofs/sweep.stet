// Why the sweep in sweep.stet is right.
part of survival

spec fn is_used(rack: Int, fragments: [Racks]) -> Bool {
  any racks in fragments { racks.has(rack) }
}

// `open` has every rack that has both one of the first `done` fragments and a later one.
spec fn are_open(open: [Size], fragments: [Racks], done: Int) -> Bool {
  every at, racks in fragments {
    every rack in racks {
      if 0 <= done <= at and is_used(rack, fragments[..done]) { open.has(rack) }
    }
  }
}

spec fn count_beyond(racks: [Size], failed: [Size]) -> Int {
  racks.count(rack => not failed.has(rack))
}

// Once the racks in `failed` have failed, `more` others can destroy `losses` of the fragments.
spec fn can_lose_after(fragments: [Racks], failed: [Size], losses: Int, more: Int) -> Bool {
  any outage: Outage {
    count_beyond(outage.racks, failed) <= more and destroyed_count(fragments, outage) >= losses
  }
}

spec fn is_fewest(more: Int, fragments: [Racks], failed: [Size], losses: Int) -> Bool {
  can_lose_after(fragments, failed, losses, more)
    and not can_lose_after(fragments, failed, losses, more - 1)
}

spec fn are_fewest(fewest: [Size], fragments: [Racks], failed: [Size], losses: Int) -> Bool {
  opaque

  fewest.size == min(fragments.size, losses) + 1
    and every lost, more in fewest { is_fewest(more, fragments, failed, lost) }
}

spec fn are_cheaper(
  fewest: [Size],
  spared: [Size],
  destroyed: [Size],
  cost: Int,
  losses: Int,
) -> Bool {
  fewest.size == min(spared.size, losses) + 1 and every lost, more in fewest {
    if lost == 0 {
      more == 0
    } else if lost <= destroyed.size {
      more
        == if lost < spared.size {
          min(spared[lost], destroyed[lost - 1] + cost)
        } else {
          destroyed[lost - 1] + cost
        }
    }
  }
}

spec fn is_subset_for(bits: u8, racks: [Size], open: [Size]) -> Bool {
  every rack: Size {
    racks.has(rack) == any at, each in open { each == rack and has_bit(bits, at) }
  }
}

spec fn are_in_order(rows: [Row], open: [Size]) -> Bool {
  every bits, row in rows { bits < 256 and is_subset_for(u8(bits), row.failed, open) }
}

spec fn Sweep.covers(self, swept: [Racks], losses: Int) -> Bool {
  are_in_order(@rows, @open)
    and every row in @rows { are_fewest(row.fewest, swept, row.failed, losses) }
}

proof fn no_losses_take_no_failures(fragments: [Racks], failed: [Size]) {
  claim is_fewest(0, fragments, failed, 0)

  prove destroyed_count(fragments, Outage { racks: [] }) >= 0
}

proof fn order_is_ignored(ordered: [Racks], fragments: [Racks], losses: Int, fewest: Int) {
  require is_permutation(ordered, fragments), is_fewest(fewest, ordered, [], losses)
  claim can_lose(fragments, losses, fewest) and not can_lose(fragments, losses, fewest - 1)
}

// It's no help that a rack has failed, if it has none of the fragments.
proof fn only_used_racks_help(
  fragments: [Racks],
  failed: [Size],
  other: [Size],
  losses: Int,
  more: Int,
) {
  require every rack: Size {
    if is_used(rack, fragments) { failed.has(rack) == other.has(rack) }
  }

  claim if can_lose_after(fragments, failed, losses, more) {
    can_lose_after(fragments, other, losses, more)
  }

  prove every outage: Outage {
    if count_beyond(outage.racks, failed) <= more and destroyed_count(fragments, outage) >= losses {
      can_lose_after(fragments, other, losses, more)
    }
  } by {
    used = Outage { racks: outage.racks.filter(rack => is_used(rack, fragments)) }
    prove every racks in fragments { is_destroyed(racks, used) == is_destroyed(racks, outage) }
  }
}

proof fn unused_racks_are_ignored(
  fewest: [Size],
  fragments: [Racks],
  failed: [Size],
  other: [Size],
  losses: Int,
) {
  require every rack: Size {
    if is_used(rack, fragments) { failed.has(rack) == other.has(rack) }
  }

  require are_fewest(fewest, fragments, failed, losses)
  claim are_fewest(fewest, fragments, other, losses)

  prove every lost, more in fewest { is_fewest(more, fragments, other, lost) } by {
    only_used_racks_help(fragments, other, failed, lost, more - 1)
  }
}

// The two ways to treat one more fragment cover every outage, and find none that isn't real.
proof fn spared_or_destroyed(swept: [Racks], racks: Racks, failed: [Size], losses: Int, more: Int) {
  require racks.all_distinct(rack => rack)

  spec left = more - count_beyond(racks, failed)
  claim can_lose_after(swept + [racks], failed, losses, more)
    == (can_lose_after(swept, failed, losses, more)
      or can_lose_after(swept, failed + racks, losses - 1, left))

  prove every outage: Outage {
    destroyed_count(swept + [racks], outage)
      == destroyed_count(swept, outage) + if is_destroyed(racks, outage) { 1 } else { 0 }
  }

  prove every outage: Outage {
    if is_destroyed(racks, outage) {
      count_beyond(outage.racks, failed + racks) + count_beyond(racks, failed)
        <= count_beyond(outage.racks, failed)
    }
  } by {
    own = outage.racks.filter(rack => racks.has(rack) and not failed.has(rack))
    pigeonhole(racks.filter(rack => not failed.has(rack)), rack => rack, own)
    prove count_beyond(outage.racks, failed + racks) + own.size
      == count_beyond(outage.racks, failed)
  }

  prove every outage: Outage {
    if count_beyond(outage.racks, failed + racks) <= left
        and destroyed_count(swept, outage) >= losses - 1 {
      can_lose_after(swept + [racks], failed, losses, more)
    }
  } by {
    others = outage.racks.filter(rack => not racks.has(rack))
    all = Outage { racks: others + racks }
    prove count_beyond(others, failed) == count_beyond(outage.racks, failed + racks)
    prove count_beyond(all.racks, failed) <= more
    prove every each in swept {
      if is_destroyed(each, outage) { is_destroyed(each, all) }
    }

    prove destroyed_count(swept, all) >= destroyed_count(swept, outage)
    prove destroyed_count(swept + [racks], all) >= losses
  }
}

proof fn cheaper_is_fewest(
  fewest: [Size],
  spared: [Size],
  destroyed: [Size],
  swept: [Racks],
  racks: Racks,
  failed: [Size],
  losses: Int,
) {
  require racks.all_distinct(rack => rack)
  require are_fewest(spared, swept, failed, losses),
    are_fewest(destroyed, swept, failed + racks, losses)
  require are_cheaper(fewest, spared, destroyed, count_beyond(racks, failed), losses)
  claim are_fewest(fewest, swept + [racks], failed, losses)

  prove every lost, more in fewest { is_fewest(more, swept + [racks], failed, lost) } by {
    no_losses_take_no_failures(swept + [racks], failed)
    spared_or_destroyed(swept, racks, failed, lost, more)
  }
}

// Why the search in survival.stet is right.
part of survival

spec fn destroyed_count(fragments: [Racks], outage: Outage) -> Int {
  fragments.count(racks => is_destroyed(racks, outage))
}

// The failure of at most `failures` racks can destroy `losses` of the fragments.
spec fn can_lose(fragments: [Racks], losses: Int, failures: Int) -> Bool {
  any outage: Outage {
    outage.racks.size <= failures and destroyed_count(fragments, outage) >= losses
  }
}

// Each fragment is in some rack, and names no rack twice.
spec fn are_tidy(fragments: [[Size]]) -> Bool {
  every racks in fragments { racks.size > 0 and racks.all_distinct(rack => rack) }
}

spec fn are_single(fragments: [Racks]) -> Bool {
  every racks in fragments { racks.size <= 1 }
}

spec fn total_weight(loads: [Load]) -> Int { loads.sum(load => load.weight) }

spec fn weight_in(loads: [Load], outage: Outage) -> Int {
  loads.sum(load => if outage.racks.has(load.rack) { load.weight } else { 0 })
}

// What the failed ones among `racks` carry of a fragment that has this many copies.
spec fn share_in(racks: [Size], copies: Int, outage: Outage) -> Int {
  racks.sum(rack => if copies > 0 and outage.racks.has(rack) { whole.ceil_div(copies) } else { 0 })
}

spec fn is_heaviest_first(loads: [Load]) -> Bool {
  every j in 0..loads.size {
    loads[j].weight >= 0 and every i in 0..j { loads[i].weight >= loads[j].weight }
  }
}

spec fn are_loads_of(loads: [Load], fragments: [Racks]) -> Bool {
  is_heaviest_first(loads)
    and loads.all_distinct(load => load.rack)
    and (loads.any(load => load.has_duplicate) or are_single(fragments))
    and every outage: Outage {
      weight_in(loads, outage) == fragments.sum(racks => share_in(racks, racks.size, outage))
    }
}

// The racks that destroy a fragment carry all of its weight.
proof fn destroyed_is_whole(racks: [Size], outage: Outage) {
  require racks.size > 0
  claim share_in(racks, racks.size, outage) >= if is_destroyed(racks, outage) { whole } else { 0 }

  if is_destroyed(racks, outage) {
    prove share_in(racks, racks.size, outage) == racks.size * whole.ceil_div(racks.size)
  }
}

// No `count` racks weigh more than the first `count` do.
proof fn first_are_heaviest(loads: [Load], outage: Outage, count: Int) {
  require is_heaviest_first(loads),
    loads.count(load => outage.racks.has(load.rack)) <= count <= loads.size
  decreases loads.size
  claim weight_in(loads, outage) <= total_weight(loads[..count])

  if count < loads.size {
    rest = loads[..loads.size - 1]
    if outage.racks.has(loads[rest.size].rack) {
      first_are_heaviest(rest, outage, count - 1)
    } else {
      first_are_heaviest(rest, outage, count)
    }
  }
}

proof fn losses_have_weight(fragments: [Racks], loads: [Load], outage: Outage, count: Int) {
  require are_tidy(fragments), are_loads_of(loads, fragments)
  require min(outage.racks.size, loads.size) <= count <= loads.size
  claim destroyed_count(fragments, outage) * whole <= total_weight(loads[..count])

  prove every racks in fragments {
    share_in(racks, racks.size, outage) >= if is_destroyed(racks, outage) { whole } else { 0 }
  } by {
    destroyed_is_whole(racks, outage)
  }

  // So the failed racks weigh as much as all that they destroy, and no more than the heaviest do.
  prove destroyed_count(fragments, outage) * whole <= weight_in(loads, outage)

  pigeonhole(loads.filter(load => outage.racks.has(load.rack)), load => load.rack, outage.racks)
  first_are_heaviest(loads, outage, count)
}

// If the heaviest racks are too light to destroy that many fragments, so are any others.
proof fn too_light(fragments: [Racks], loads: [Load], losses: Int, failures: Int) {
  require are_tidy(fragments), are_loads_of(loads, fragments)
  claim every count in 0..=loads.size {
    if count >= min(failures, loads.size) and total_weight(loads[..count]) < losses * whole {
      not can_lose(fragments, losses, failures)
    }
  } by {
    prove every outage: Outage {
      if outage.racks.size <= failures and count >= min(failures, loads.size) {
        destroyed_count(fragments, outage) * whole <= total_weight(loads[..count])
      }
    } by {
      losses_have_weight(fragments, loads, outage, count)
    }
  }
}

// Without duplicates, the heaviest racks destroy as many fragments as they weigh.
proof fn heavy_enough(fragments: [Racks], loads: [Load], losses: Int, count: Int, failures: Int) {
  require are_tidy(fragments), are_loads_of(loads, fragments)
  require 0 <= count <= min(loads.size, failures), total_weight(loads[..count]) >= losses * whole
  claim loads.any(load => load.has_duplicate) or can_lose(fragments, losses, failures)

  if are_single(fragments) {
    outage = Outage { racks: loads[..count].map(load => load.rack) }
    prove weight_in(loads[count..], outage) >= 0
    prove every racks in fragments {
      share_in(racks, racks.size, outage) == if is_destroyed(racks, outage) { whole } else { 0 }
    }
  }
}

// A fragment can't be destroyed by fewer racks than it's in.
proof fn wide_fragments_are_safe(fragments: [Racks], losses: Int, failures: Int) {
  require are_tidy(fragments)

  spec narrow = fragments.filter(racks => racks.size <= failures)
  claim can_lose(narrow, losses, failures) == can_lose(fragments, losses, failures)

  prove every outage: Outage {
    if outage.racks.size <= failures {
      destroyed_count(narrow, outage) == destroyed_count(fragments, outage)
    }
  } by {
    prove every racks in fragments {
      if is_destroyed(racks, outage) { racks.size <= outage.racks.size }
    } by {
      pigeonhole(racks, rack => rack, outage.racks)
    }
  }
}

spec fn without_rack(fragments: [Racks], failed: Size) -> [[Size]] {
  fragments.map(racks => racks.filter(rack => rack != failed)).filter(racks => not racks.is_empty())
}

// What one rack and some others destroy, that rack destroys alone, or the others do afterward.
proof fn losses_after_failure(fragments: [Racks], failed: Size, others: Outage, all: Outage) {
  require every rack: Size {
    all.racks.has(rack) == (rack == failed or others.racks.has(rack))
  }

  spec remaining = without_rack(fragments, failed)
  claim destroyed_count(fragments, all)
    == fragments.size - remaining.size + destroyed_count(remaining, others)

  prove every racks in fragments {
    is_destroyed(racks, all) == is_destroyed(racks.filter(rack => rack != failed), others)
  }
}

// The search's two branches cover every outage, and find none that isn't real.
proof fn fails_or_stays_up(
  fragments: [Racks],
  remaining: [Racks],
  chosen: Size,
  losses: Int,
  failures: Int,
) {
  require remaining == without_rack(fragments, chosen), are_tidy(fragments)

  spec elsewhere = fragments.filter(racks => not racks.has(chosen))
  spec losses_left = losses - (fragments.size - remaining.size)
  claim are_tidy(remaining)
  claim can_lose(fragments, losses, failures)
    == (can_lose(remaining, losses_left, failures - 1) or can_lose(elsewhere, losses, failures))

  prove every others: Outage {
    if others.racks.size < failures and destroyed_count(remaining, others) >= losses_left {
      can_lose(fragments, losses, failures)
    }
  } by {
    losses_after_failure(fragments, chosen, others, Outage { racks: others.racks + [chosen] })
  }

  prove every outage: Outage {
    if outage.racks.size <= failures and destroyed_count(fragments, outage) >= losses {
      can_lose(remaining, losses_left, failures - 1) or can_lose(elsewhere, losses, failures)
    }
  } by {
    if outage.racks.has(chosen) {
      others = Outage { racks: outage.racks.filter(rack => rack != chosen) }
      losses_after_failure(fragments, chosen, others, outage)
    }
  }
}

// Leaving out the fragments that have no copy, and repeats of a rack, changes nothing.
proof fn present_is_enough(fragments: [Racks], present: [Racks], outage: Outage) {
  spec placed = fragments.filter(racks => not racks.is_empty())

  require present.size == placed.size
  require every at, racks in present {
    every rack: Size { racks.has(rack) == placed[at].has(rack) }
  }

  claim fragments_left(fragments, outage) == present.size - destroyed_count(present, outage)

  prove every at, racks in present {
    is_destroyed(racks, outage) == is_destroyed(placed[at], outage)
  }

  prove destroyed_count(present, outage) == destroyed_count(placed, outage)
}

// How many racks can fail, in the worst case, before an object can't be rebuilt.
//
// While each fragment is in one rack, the worst case is that the fullest racks fail. A fragment
// with copies in several racks is only destroyed when all of them fail, which makes the question
// NP-hard, so those cases are searched, unless the sweep in sweep.stet can answer.
part sweep, proofs/survival, proofs/sweep

// The racks that have a copy of one fragment. A rack may be repeated.
pub type Racks = List<Size>

pub data Survival {
  // The object can be rebuilt after any set of this many racks fails. It's -1 if the object can't
  // be rebuilt even now.
  failures: Int,
  // False if the search gave up. The object may then survive more failures, but never fewer.
  is_exact: Bool = true,
}

// The number of copies that one object's search may visit, which takes a few tens of milliseconds.
const search_budget = 2_000_000

// With no more racks than this, the search is about as quick as a sweep, or quicker.
const few_racks = 12

// The weight of one fragment. Every number up to 16 divides it, so it usually splits evenly.
const whole = 720_720

type OutOfBudget {}

// A rack's share of the fragments, when each one's weight is split among the racks that have it.
data Load { rack: Size, weight: Int, has_duplicate: Bool }

// The racks that fail together.
pub spec data Outage { racks: List<Size> }

// Every copy of the fragment is in a rack that failed.
pub spec fn is_destroyed(racks: [Size], outage: Outage) -> Bool {
  every rack in racks { outage.racks.has(rack) }
}

pub spec fn fragments_left(fragments: [Racks], outage: Outage) -> Int {
  fragments.count(racks => not is_destroyed(racks, outage))
}

// `fragments` has an item for each fragment, and any `needed` of them can rebuild the object.
pub fn survival(fragments: [Racks], needed: Size, budget: Int = search_budget) -> Survival {
  require needed >= 1

  // However many copies a fragment has, it counts once.
  claim (result.failures >= 0) == (fragments.count(racks => not racks.is_empty()) >= needed)
  claim result.failures >= -1

  // The answer is never too high: whichever racks fail, up to that many, enough is left.
  claim every outage: Outage {
    if outage.racks.size <= result.failures { fragments_left(fragments, outage) >= needed }
  }

  // Nor is it too low, unless it says that it may be: one more failure can be too many.
  claim if result.is_exact {
    any outage: Outage {
      outage.racks.size <= result.failures + 1 and fragments_left(fragments, outage) < needed
    }
  }

  spare = fragments.count(racks => not racks.is_empty()) - needed
  prove fragments_left(fragments, Outage { racks: [] }) == spare + needed
  if spare < 0 { return Survival { failures: -1 } }

  present = fragments.filter(racks => not racks.is_empty()).map(racks => distinct(racks))
  loads = heaviest_first(present)
  var fatal = fewest_to_outweigh(loads, spare + 1) else panic("the loads cover every fragment")
  proof too_light(present, loads, spare + 1, fatal - 1)
  proof heavy_enough(present, loads, spare + 1, fatal, fatal)
  prove every outage: Outage {
    fragments_left(fragments, outage) == present.size - destroyed_count(present, outage)
  } by {
    present_is_enough(fragments, present, outage)
  }

  if loads.all(load => not load.has_duplicate) { return Survival { failures: fatal - 1 } }

  if loads.size > few_racks and fewest_by_sweep(present, spare + 1) is some(fewest) {
    return Survival { failures: fewest - 1 }
  }

  var budget_left = budget
  loop {
    invariant not can_lose(present, spare + 1, fatal - 1)

    is_fatal = can_destroy(present, spare + 1, fatal, edit budget_left) catch OutOfBudget(_) {
      return Survival { failures: fatal - 1, is_exact: false }
    }

    if is_fatal { return Survival { failures: fatal - 1 } }
    fatal += 1
  }
}

fn distinct(racks: Racks) -> Racks {
  claim result.all_distinct(rack => rack)
  claim every rack: Size { result.has(rack) == racks.has(rack) }

  var sorted = racks.sorted()
  sorted.dedup()
  sorted
}

fn heaviest_first(fragments: [Racks]) -> List<Load> {
  claim are_loads_of(result, fragments)

  var by_rack = Map<Size, Load>()
  for done, racks in fragments {
    invariant by_rack.values().any(load => load.has_duplicate) or are_single(fragments[..done])
    invariant every rack, load in by_rack { load.rack == rack and load.weight >= 0 }
    invariant every outage: Outage {
      weight_in(by_rack.values(), outage)
        == fragments[..done].sum(each => share_in(each, each.size, outage))
    }

    for at, rack in racks {
      invariant by_rack.values().any(load => load.has_duplicate)
        or (are_single(fragments[..done]) and (at == 0 or racks.size <= 1))
      invariant every key, load in by_rack { load.rack == key and load.weight >= 0 }
      invariant every outage: Outage {
        weight_in(by_rack.values(), outage)
          == fragments[..done].sum(each => share_in(each, each.size, outage))
            + share_in(racks[..at], racks.size, outage)
      }

      edit load = by_rack.get_or_insert(rack, Load { rack, weight: 0, has_duplicate: false })
      load.weight += whole.ceil_div(racks.size)
      if racks.size > 1 { load.has_duplicate = true }
    }
  }

  by_rack.values().sorted_by(load => -load.weight)
}

// Racks that destroy `losses` fragments have all of their weight, so fewer racks than this can't do
// it. If there are no duplicates, this many can. It's none if all of the racks together can't.
fn fewest_to_outweigh(loads: [Load], losses: Int) -> Int? {
  proved require losses >= 1
  claim if result is some(count) {
    1 <= count <= loads.size
      and total_weight(loads[..count - 1]) < losses * whole <= total_weight(loads[..count])
  } else {
    total_weight(loads) < losses * whole
  }

  var weight = 0
  for at, load in loads {
    invariant weight == total_weight(loads[..at]) and weight < losses * whole

    weight += load.weight
    if weight >= losses * whole { return at + 1 }
  }

  none
}

// Says whether the failure of at most `failures` racks can destroy `losses` of these fragments.
// The budget also bounds the depth, to a few thousand, as each level has one rack fewer to visit.
fn can_destroy(fragments: [Racks], losses: Int, failures: Int, edit budget: Int) -> Bool {
  proved require are_tidy(fragments)
  proved require failures >= 0
  claim if succeeds { result == can_lose(fragments, losses, failures) }

  prove destroyed_count(fragments, Outage { racks: [] }) >= 0
  if losses <= 0 { return true }

  var targets = fragments.filter(racks => racks.size <= failures)
  proof wide_fragments_are_safe(fragments, losses, failures)
  loop {
    invariant can_lose(targets, losses, failures) == can_lose(fragments, losses, failures)

    budget -= targets.sum(racks => racks.size)
    if budget < 0 { fail OutOfBudget {} }

    loads = heaviest_first(targets)
    proof too_light(targets, loads, losses, failures)
    fewest = fewest_to_outweigh(loads, losses) else return false
    if fewest > failures { return false }
    proof heavy_enough(targets, loads, losses, fewest, failures)
    chosen = loads.first_where(load => load.has_duplicate) else return true

    // Either the chosen rack fails, or it stays up and protects all that it has.
    remaining = after_failure(targets, chosen.rack)
    destroyed = targets.size - remaining.size
    proof fails_or_stays_up(targets, remaining, chosen.rack, losses, failures)
    if can_destroy(remaining, losses - destroyed, failures - 1, edit budget) { return true }
    targets.retain(racks => not racks.has(chosen.rack))
  }
}

fn after_failure(fragments: [Racks], failed: Size) -> List<Racks> {
  claim result == without_rack(fragments, failed)

  fragments.map(racks => racks.filter(rack => rack != failed)).filter(racks => not racks.is_empty())
}

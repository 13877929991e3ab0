// How many racks can fail, in the worst case, before an object can't be rebuilt.
//
// While each fragment is in one rack, the worst case is that the fullest racks fail. A fragment
// with copies in several racks is only destroyed when all of them fail, which makes the question
// NP-hard, so those cases are searched.

// The racks that have a copy of one fragment. A rack may be repeated.
pub type Racks = List<Size>

pub data Survival {
  // The object can be rebuilt after any set of this many racks fails. It's -1 if the object can't
  // be rebuilt even now.
  failures: Int,
  // False if the search gave up. The object may then survive more failures, but never fewer.
  is_exact: Bool = true,
}

// The number of copies that one object's search may visit, which takes a few tens of milliseconds.
const search_budget = 2_000_000

// The weight of one fragment. Every number up to 16 divides it, so it usually splits evenly.
const whole = 720_720

type OutOfBudget {}

// A rack's share of the fragments, when each one's weight is split among the racks that have it.
data Load { rack: Size, weight: Int, has_duplicate: Bool }

// `fragments` has an item for each fragment, and any `needed` of them can rebuild the object.
pub fn survival(fragments: [Racks], needed: Size, budget: Int = search_budget) -> Survival {
  require needed >= 1

  // However many copies a fragment has, it counts once.
  claim (result.failures >= 0) == (fragments.count(racks => not racks.is_empty()) >= needed)
  claim result.failures >= -1

  spare = fragments.count(racks => not racks.is_empty()) - needed
  if spare < 0 { return Survival { failures: -1 } }

  present = fragments.filter(racks => not racks.is_empty()).map(racks => distinct(racks))
  loads = heaviest_first(present)
  var fatal = fewest_to_outweigh(loads, spare + 1) else panic("the loads cover every fragment")
  if loads.all(load => not load.has_duplicate) { return Survival { failures: fatal - 1 } }

  var budget_left = budget
  loop {
    is_fatal = can_destroy(present, spare + 1, fatal, edit budget_left) catch OutOfBudget(_) {
      return Survival { failures: fatal - 1, is_exact: false }
    }

    if is_fatal { return Survival { failures: fatal - 1 } }
    fatal += 1
  }
}

fn distinct(racks: Racks) -> Racks {
  var sorted = racks.sorted()
  sorted.dedup()
  sorted
}

fn heaviest_first(fragments: [Racks]) -> List<Load> {
  var by_rack = Map<Size, Load>()
  for racks in fragments {
    for rack in racks {
      edit load = by_rack.get_or_insert(rack, Load { rack, weight: 0, has_duplicate: false })
      load.weight += whole.ceil_div(racks.size)
      if racks.size > 1 { load.has_duplicate = true }
    }
  }

  by_rack.values().sorted_by(load => -load.weight)
}

// Racks that destroy `losses` fragments have all of their weight, so fewer racks than this can't do
// it. If there are no duplicates, this many can. It's none if all of the racks together can't.
fn fewest_to_outweigh(loads: [Load], losses: Int) -> Int? {
  claim if result is some(count) { count >= 1 }

  var weight = 0
  for at, load in loads {
    weight += load.weight
    if weight >= losses * whole { return at + 1 }
  }

  none
}

// Says whether the failure of at most `failures` racks can destroy `losses` of these fragments.
// The budget also bounds the depth, to a few thousand, as each level has one rack fewer to visit.
fn can_destroy(fragments: [Racks], losses: Int, failures: Int, edit budget: Int) -> Bool {
  if losses <= 0 { return true }

  var targets = fragments.filter(racks => racks.size <= failures)
  loop {
    budget -= targets.sum(racks => racks.size)
    if budget < 0 { fail OutOfBudget {} }

    loads = heaviest_first(targets)
    fewest = fewest_to_outweigh(loads, losses) else return false
    if fewest > failures { return false }
    chosen = loads.first_where(load => load.has_duplicate) else return true

    // Either the chosen rack fails, or it stays up and protects all that it has.
    remaining = after_failure(targets, chosen.rack)
    destroyed = targets.size - remaining.size
    if can_destroy(remaining, losses - destroyed, failures - 1, edit budget) { return true }
    targets.retain(racks => not racks.has(chosen.rack))
  }
}

fn after_failure(fragments: [Racks], failed: Size) -> List<Racks> {
  fragments.map(racks => racks.filter(rack => rack != failed)).filter(racks => not racks.is_empty())
}

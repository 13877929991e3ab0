import random

const rack_count = 7

// Tries every set of racks, as the bits of a number.
fn slow_survival(fragments: [Racks], needed: Int) -> Int {
  var fewest_fatal = rack_count
  for failed in 0..(1 << rack_count) {
    left = fragments.count(racks => racks.any(rack => ((failed >> rack) & 1) == 0))
    if left < needed {
      fewest_fatal = min(fewest_fatal, Int(u8(failed).count_ones()))
    }
  }

  fewest_fatal - 1
}

test "without duplicates, the fullest racks fail first" {
  expect survival([[0], [1], [2], [3]], 2) == Survival { failures: 2 }
  expect survival([[0], [0], [1], [2]], 2) == Survival { failures: 1 }
  expect survival([[0], [0], [0], [1]], 2) == Survival { failures: 0 }
}

test "copies of one fragment count once" {
  expect survival([[0, 1, 2], [], []], 2) == Survival { failures: -1 }
  expect survival([[0, 0], [1, 1]], 2) == Survival { failures: 0 }
}

test "a copy in another rack protects its fragment" {
  expect survival([[0, 1], [2, 3]], 2) == Survival { failures: 1 }
}

test "the worst failures needn't include the fullest rack" {
  // Rack 0 has three fragments, but each has a second copy. Racks 4 and 5 destroy two.
  expect survival([[0, 1], [0, 2], [0, 3], [4, 5], [4, 5]], 4) == Survival { failures: 1 }
}

test "a wide object with two copies of everything is still exact" {
  fragments = List<Racks>.filled_by(80, index => [2 * index, 2 * index + 1])
  expect survival(fragments, 29) == Survival { failures: 103 }
}

test "matches trying every set of racks, and errs low when it gives up" (seed: u64) {
  var rng = random.new(seed)
  for _ in 0..5 {
    fragments = List<Racks>.filled_by(1 + rng.below(10), _ => {
      Racks.filled_by(rng.below(4), _ => rng.below(rack_count))
    })

    needed = 1 + rng.below(fragments.size)
    expected = slow_survival(fragments, needed)
    expect survival(fragments, needed) == Survival { failures: expected }

    hurried = survival(fragments, needed, budget: rng.below(60))
    expect hurried.failures == expected or (not hurried.is_exact and hurried.failures < expected)
  }
}

// Tries every set of fragments instead, so there can be any number of racks.
fn slow_survival_by_fragments(fragments: [Racks], needed: Int) -> Int {
  var fewest_fatal = Int.max_value()
  for destroyed in 0..(1 << fragments.size) {
    if fragments.size - Int(u8(destroyed).count_ones()) >= needed { continue }
    var failed = Set<Size>()
    for index, racks in fragments {
      if ((destroyed >> index) & 1) == 1 { failed.extend(racks) }
    }

    fewest_fatal = min(fewest_fatal, failed.size)
  }

  fewest_fatal - 1
}

test "matches trying every set of fragments, in up to 100 racks" (seed: u64) {
  var rng = random.new(seed)
  racks = 8 + rng.below(93)

  // One fragment may be in more than 16 racks, and then its weight doesn't split evenly.
  fragments = List<Racks>.filled_by(1 + rng.below(8), index => {
    Racks.filled_by(rng.below(if index == 0 { 24 } else { 4 }), _ => rng.below(racks))
  })

  needed = 1 + rng.below(fragments.size)
  expected = slow_survival_by_fragments(fragments, needed)
  found = survival(fragments, needed, budget: 20_000)
  expect found.failures == expected or (not found.is_exact and found.failures < expected)
}

test "a fragment's weight needn't split evenly among its racks" {
  copies = each(17, 19, 23)
  expect survival([Racks.filled_by(copies, rack => rack)], 1) == Survival { failures: copies - 1 }
}

test "a sweep matches trying every set of racks" (seed: u64) {
  var rng = random.new(seed)
  fragments = List<Racks>.filled_by(1 + rng.below(10), _ => {
    distinct(Racks.filled_by(1 + rng.below(3), _ => rng.below(max_open_racks)))
  })

  needed = 1 + rng.below(fragments.size)
  expect fewest_by_sweep(fragments, fragments.size - needed + 1)
    == slow_survival(fragments, needed) + 1
}

test "a ring of racks is swept in whatever order its fragments come" (seed: u64) {
  var rng = random.new(seed)
  var ring = List<Racks>.filled_by(100, index => [index, (index + 1) % 100])
  rng.shuffle(edit ring)
  expect fewest_by_sweep(ring, 40) == 41 and fewest_by_sweep(ring, 100) == 100
}

test "an object that's too tangled or too large to sweep is still searched" {
  tangled = List<Racks>.filled_by(2, index => Racks.filled_by(17, rack => index + rack))
  expect fewest_by_sweep(tangled, 2) is none
  expect survival(tangled, 1) == Survival { failures: 17 }

  large = List<Racks>.filled_by(300, index => [index, index + 1])
  expect fewest_by_sweep(large, 3) is none
  expect survival(large, 298) == Survival { failures: 3 }
}

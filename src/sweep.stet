// A quick, exact answer for an object that's spread thinly over many racks.
//
// When a plan copies a wide code's fragments, each rack is tied to one or two others. The search
// would try every combination of those chains. A sweep follows them instead, a fragment at a time.
// A rack is *open* while it has both a fragment that's been swept and one that hasn't. Only the
// open racks tie the two halves together, so only their combinations are kept.
part of survival

// A sweep's work doubles with each open rack, and grows as the square of the copies. Past these
// sizes, it leaves the object to the search.
const max_open_racks = 5
const max_swept_copies = 512

// Once the open racks in `failed` fail, it takes `fewest[n]` more to destroy n swept fragments.
data Row { failed: Racks, fewest: List<Size> }

// There's a row for each subset of the open racks, which the bits of its position pick out.
data Sweep { open: Racks, rows: List<Row> } where open.size <= max_open_racks

// Returns the fewest racks whose failure destroys `losses` fragments, or none if it gives up.
fn fewest_by_sweep(fragments: [Racks], losses: Size) -> Size? {
  proved require are_tidy(fragments)
  claim if result is some(fewest) {
    can_lose(fragments, losses, fewest) and not can_lose(fragments, losses, fewest - 1)
  }

  if fragments.sum(racks => racks.size) > max_swept_copies { return none }

  var ordered = copy fragments
  var sweep = Sweep { open: [], rows: [Row { failed: [], fewest: [0] }] }
  proof no_losses_take_no_failures(ordered[..0], [])
  for done in 0..fragments.size {
    invariant is_permutation(ordered, fragments) and are_tidy(ordered)
    invariant are_open(sweep.open, ordered, done)
    invariant sweep.covers(ordered[..done], losses)

    ordered.swap(done, done + next_in_chain(ordered[done..], sweep.open))
    open = still_open(sweep.open, ordered[done], ordered[done + 1..])
    if open.size > max_open_racks { return none }
    sweep = sweep.with_fragment(ordered[done], open, losses, proof_only(ordered[..done]))
  }

  fewest = sweep.row_for(_ => false).fewest[losses]
  proof order_is_ignored(ordered, fragments, losses, fewest)
  fewest
}

// Finishing a rack's fragments before starting on another's keeps few racks open.
fn next_in_chain(unswept: [Racks], open: [Size]) -> Size {
  rack = open.last() else return 0
  unswept.find_where(racks => racks.has(rack)) else panic("an open rack has an unswept fragment")
}

// Returns the racks that are open once a fragment in `racks` has been swept.
fn still_open(open: [Size], racks: [Size], unswept: [Racks]) -> Racks {
  claim every rack: Size {
    result.has(rack) == ((open.has(rack) or racks.has(rack)) and is_used(rack, unswept))
  }

  var touched = copy open
  for rack in racks { touched.push_unique(rack) }
  touched.retain(rack => unswept.any(later => later.has(rack)))
  touched
}

// Sweeps one more fragment, which is in `racks` and leaves `open` open.
fn Sweep.with_fragment(
  self,
  racks: Racks,
  take open: Racks,
  losses: Size,
  swept: ProofOnly<List<Racks>>,
) -> Sweep {
  proved require @covers(swept, losses) and racks.all_distinct(rack => rack)
  proved require every rack: Size {
    if (open.has(rack) or racks.has(rack)) and is_used(rack, swept) { @open.has(rack) }
  }

  claim result.open == old open and result.covers(swept + [racks], losses)

  var rows = List<Row>()
  for bits in 0..(1 << open.size) {
    failed = subset(open, u8(bits))
    spared = @row_for(rack => failed.has(rack))
    destroyed = @row_for(rack => failed.has(rack) or racks.has(rack))
    proof unused_racks_are_ignored(spared.fewest, swept, spared.failed, failed, losses)
    proof unused_racks_are_ignored(
      destroyed.fewest,
      swept,
      destroyed.failed,
      failed + racks,
      losses,
    )
    cost = racks.count(rack => not failed.has(rack))
    fewest = cheaper_of(spared.fewest, destroyed.fewest, cost, losses)
    proof cheaper_is_fewest(fewest, spared.fewest, destroyed.fewest, swept, racks, failed, losses)
    rows.push(Row { failed, fewest })
  }

  Sweep { open, rows }
}

// For each number of losses, the new fragment is either spared, or destroyed by `cost` failures.
fn cheaper_of(spared: [Size], destroyed: [Size], cost: Size, losses: Size) -> List<Size> {
  claim are_cheaper(result, spared, destroyed, cost, losses)

  List<Size>.filled_by(min(spared.size, losses) + 1, lost => {
    if lost == 0 { return 0 }
    if_destroyed = destroyed[lost - 1] + cost
    if lost < spared.size { min(spared[lost], if_destroyed) } else { if_destroyed }
  })
}

fn has_bit(bits: u8, at: Int) -> Bool { 0 <= at < 8 and ((bits >> at) & 1) == 1 }

fn subset(open: [Size], bits: u8) -> Racks {
  claim is_subset_for(bits, result, open)

  var racks = Racks()
  for at, rack in open {
    if has_bit(bits, at) { racks.push(rack) }
  }

  racks
}

fn Sweep.row_for(self, has_failed: fn(Size) -> Bool) -> read Row {
  proved require are_in_order(@rows, @open)
  claim @rows.has(result)
  claim every rack: Size {
    result.failed.has(rack) == (@open.has(rack) and has_failed(rack))
  }

  var bits: u8 = 0
  for at, rack in @open {
    invariant every each in 0..8 {
      has_bit(bits, each) == (each < at and has_failed(@open[each]))
    }

    if has_failed(rack) { bits |= 1 << at }
  }

  @rows[bits]
}

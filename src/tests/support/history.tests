// Small random clusters that are rebalanced while they're listed. The model in model.tests follows
// the rules, so it shares their mistakes. These know nothing of the rules, and say where each copy
// really is when the dump begins. Times are minutes after midnight, by the catalog's clock.
import random
import ./inputs { Dump, NodeInput, write_input }

const dump_began = 30
const skew = 1
const rack_count = 4
const object_count = 8

pub const history_options = "--grace 5m --skew 1m"

// A node's listing begins at `began`, reads one object a minute, and stops after `stops_after`.
data Machine { rack: Int, began: Int, clock_error: Int, stops_after: Int? }

// The time that a copy spent on a node. If it's lost, the catalog has it, but the disk never did.
data Stay { index: Int, node: Int, from: Int, until: Int? = none, is_lost: Bool = false }

// Generation 2 of an object. Node 0 also has a fragment of generation 1.
pub data Tracked { name: Text, needed: Int, total: Int, stays: List<Stay> }

pub data History { machines: List<Machine>, objects: List<Tracked> }

// With `has_faults`, some copies are lost, and some listings stop early.
pub fn random_history(seed: u64, has_faults: Bool) -> History {
  var rng = random.new(seed)
  machines = List.filled_by(3 + rng.below(4), _ => Machine {
    rack: rng.below(rack_count),
    began: 18 + rng.below(15),
    clock_error: rng.below(2 * skew + 1) - skew,
    stops_after: if has_faults and rng.below(4) == 0 { rng.below(object_count) } else { none },
  })

  objects = List.filled_by(object_count, number => {
    total = 1 + rng.below(4)
    var stays = List<Stay>()
    for index in 0..total { stays.append(random_stays(edit rng, index, machines.size)) }

    // No listing could show the loss of a copy that was placed after it began.
    for edit stay in stays {
      if has_faults and stay.until is none and stay.from + 2 * skew < machines[stay.node].began {
        stay.is_lost = rng.below(4) == 0
      }
    }

    Tracked { name: "object{number}", needed: 1 + rng.below(total), total, stays }
  })

  History { machines, objects }
}

// One fragment starts with one copy or two, which may move several times, and back again.
fn random_stays(edit rng: random.Rng, index: Int, node_count: Int) -> List<Stay> {
  first = rng.below(node_count)
  var stays = List.filled_by(if rng.below(4) == 0 { 2 } else { 1 }, extra => {
    Stay { index, node: (first + extra) % node_count, from: 0 }
  })

  for minute in 16..dump_began {
    at = rng.below(stays.size)
    node = rng.below(node_count)
    is_free = stays.all(stay => stay.node != node or stay.until is not none)
    if stays[at].until is none and is_free and rng.below(6) == 0 {
      stays[at].until = minute
      stays.push(Stay { index, node, from: minute })
    }
  }

  stays
}

fn clock(minute: Int) -> Text { "2027-01-07T00:{minute.zero_pad(2)}:00Z" }

pub fn History.write(self) {
  nodes = List.filled_by(@machines.size, node => {
    NodeInput { name: "n{node}", rack: "rack {@machines[node].rack}", listing: @listing(node) }
  })

  write_input(Dump { began: clock(dump_began), records: @objects.map(each => each.entry()) }, nodes)
}

fn Tracked.entry(self) -> Text {
  fragments = List.filled_by(@total, index => {
    homes = @stays.filter(stay => stay.index == index and stay.until is none)
    homes.map(stay => "n{stay.node}@{clock(stay.from)}").join(",")
  })

  "{@name}\t2\t{@needed}\t{clock(0)}\t" + fragments.join("\t")
}

fn History.listing(self, node: Int) -> Dump {
  machine = @machines[node]
  var records = List<Text>()
  for number, object in @objects.first_items(machine.stops_after else object_count) {
    if node == 0 { records.push("{object.name}\t1\t0\t{clock(0)}") }

    // A move in the same minute comes just after the read.
    now = machine.began + number
    for stay in object.stays {
      has_left = stay.until is some(until) and until < now
      if stay.node == node and stay.from < now and not has_left and not stay.is_lost {
        records.push("{object.name}\t2\t{stay.index}\t{clock(stay.from)}")
      }
    }
  }

  began = clock(machine.began + machine.clock_error)
  Dump { began, records, has_end_line: machine.stops_after is none }
}

// How many rack failures the object really survives, or -1 if it can't be rebuilt.
pub fn History.survives(self, object: Tracked) -> Int {
  var fewest_fatal = rack_count
  for failed in 0..(1 << rack_count) {
    left = object.stays.filter(stay => {
      stay.until is none and not stay.is_lost and ((failed >> @machines[stay.node].rack) & 1) == 0
    })

    if Set.of(left.map(stay => stay.index)).size < object.needed {
      fewest_fatal = min(fewest_fatal, Int(u8(failed).count_ones()))
    }
  }

  fewest_fatal - 1
}

pub fn History.is_fully_listed(self, node: Int) -> Bool { @machines[node].stops_after is none }

pub fn Tracked.is_on(self, index: Int, node: Int) -> Bool {
  @stays.any(
    stay => (stay.index, stay.node) == (index, node) and stay.until is none and not stay.is_lost
  )
}

pub fn Tracked.has_any_on(self, node: Int) -> Bool { @stays.any(stay => @is_on(stay.index, node)) }

pub fn Tracked.add_copy(edit self, index: Int, node: Int) {
  @stays.push(Stay { index, node, from: dump_began })
}

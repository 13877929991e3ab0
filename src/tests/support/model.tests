// A slow, plain model of the whole command, on small random clusters. It calls none of the
// program's code. Times are minutes after midnight.
import random
import server/scenarios { write_file }
import ./inputs { Dump, NodeInput, write_input }

const dump_began = 30
const rack_count = 4
const object_names: List<Text> = ["B", "a", "a b", "end", "é"]

data Stored { object: Text, generation: Int, index: Int, written: Int }

data Machine {
  rack: Int,
  began: Int?,
  is_finished: Bool,
  stored: List<Stored>,
  is_set_aside: Bool = false,
}

data Placement { index: Int, node: Int, placed: Int }

data Record {
  object: Text,
  generation: Int,
  needed: Int,
  total: Int,
  written: Int,
  homes: List<Placement>,
}

pub data World {
  machines: List<Machine>,
  records: List<Record>,
  grace: Int,
  skew: Int,
  target: Int,
  max_uncataloged: Int,
  window: Int,
}

// Mostly long ago, and otherwise near the times that the rules compare with.
fn random_time(edit rng: random.Rng) -> Int {
  if rng.below(5) > 0 { 0 } else { 22 + rng.below(12) }
}

pub fn random_world(seed: u64) -> World {
  var rng = random.new(seed), records = List<Record>()
  var machines = List.filled_by(2 + rng.below(5), _ => Machine {
    rack: rng.below(rack_count),
    began: if rng.below(8) == 0 { none } else { 25 + rng.below(10) },
    is_finished: true,
    stored: [],
  })

  for object in object_names {
    if rng.below(4) > 0 {
      total = 1 + rng.below(4)
      written = random_time(edit rng)
      var homes = List<Placement>()
      for index in 0..total {
        first = rng.below(machines.size)
        for _ in 0..[0, 1, 1, 1, 1, 1, 2, 3][rng.below(8)] {
          node = (first + rng.below(3)) % machines.size  // This may be the same node again.
          placed = if rng.below(5) > 0 { written } else { 22 + rng.below(12) }
          homes.push(Placement { index, node, placed })

          // Some nodes may list the copies that this one replaced.
          for _ in 0..if placed > 0 { rng.below(3) } else { 0 } {
            source = rng.below(machines.size)
            machines[source].stored.push(Stored { object, generation: 2, index, written: 0 })
          }

          if rng.below(6) > 0 {
            machines[node].stored.push(Stored { object, generation: 2, index, written: placed })
          }
        }
      }

      needed = 1 + rng.below(total)
      records.push(Record { object, generation: 2, needed, total, written, homes })
    }

    for _ in 0..rng.below(5) {
      stray = Stored {
        object,
        generation: [0, 1, 1, 2, 2, 3, 3, 10][rng.below(8)],
        index: rng.below(5),
        written: random_time(edit rng),
      }

      node = rng.below(machines.size)
      machines[node].stored.push(stray)

      // The node may repeat any of its lines for this object, with another time.
      if rng.below(3) == 0 {
        lines = machines[node].stored.filter(item => item.object == object)
        written = random_time(edit rng) + rng.below(2)
        machines[node].stored.push(Stored { ..lines[rng.below(lines.size)], written })
      }
    }
  }

  for edit machine in machines {
    if machine.began is none { machine.stored.clear() }
    if rng.below(6) == 0 {
      machine.is_finished = false
      machine.stored.truncate(rng.below(machine.stored.size + 1))
    }
  }

  World {
    machines,
    records,
    grace: [0, 3, 5][rng.below(3)],
    skew: rng.below(3),
    target: rng.below(3),
    max_uncataloged: [0, 10, 20, 25, 50][rng.below(5)],
    window: 1 + rng.below(5),
  }
}

// A larger cluster, with wider objects and room to repair them.
pub fn roomy_world(seed: u64) -> World {
  var rng = random.new(seed), records = List<Record>()
  var machines = List.filled_by(6 + rng.below(10), _ => Machine {
    rack: rng.below(rack_count),
    began: if rng.below(6) == 0 { none } else { dump_began },
    is_finished: rng.below(8) > 0,
    stored: [],
  })

  for object in object_names {
    total = 1 + rng.below(6)
    var homes = List<Placement>()
    for index in 0..total {
      for _ in 0..[1, 1, 1, 1, 2][rng.below(5)] {
        node = rng.below(machines.size)
        homes.push(Placement {
          index,
          node,
          placed: if rng.below(8) == 0 { dump_began } else { 0 },
        })

        holder = if rng.below(8) == 0 { rng.below(machines.size) } else { node }
        if machines[holder].began is not none and rng.below(8) > 0 {
          machines[holder].stored.push(Stored { object, generation: 2, index, written: 0 })
        }
      }
    }

    needed = max(1, rng.below(total))
    records.push(Record { object, generation: 2, needed, total, written: 0, homes })
  }

  World {
    machines,
    records,
    grace: 0,
    skew: 0,
    target: rng.below(4),
    max_uncataloged: 0,
    window: 1,
  }
}

pub fn World.options(self) -> Text {
  "--grace {@grace}m --skew {@skew}m --window {@window}m "
    + "--target {@target} --max-uncataloged {@max_uncataloged}"
}

fn clock(minute: Int) -> Text { "2027-01-07T00:{minute.zero_pad(2)}:00.000Z" }

fn list(items: [Text]) -> Text {
  if items.is_empty() { "-" } else { items.join(",") }
}

fn Record.line(self) -> Text {
  fragments = List.filled_by(@total, index => {
    list(@homes.filter(home => home.index == index).map(home => {
      "n{home.node}" + if home.placed == @written { "" } else { "@{clock(home.placed)}" }
    }))
  })

  "{@object}\t{@generation}\t{@needed}\t{clock(@written)}\t" + fragments.join("\t")
}

fn Machine.listing(self) -> Dump? {
  records = @stored.map(item => {
    "{item.object}\t{item.generation}\t{item.index}\t{clock(item.written)}"
  })

  Dump { began: clock(try @began), records, has_end_line: @is_finished }
}

pub fn World.write(self) {
  nodes = List.filled_by(@machines.size, node => {
    machine = @machines[node]
    NodeInput { name: "n{node}", rack: "rack {machine.rack}", listing: machine.listing() }
  })

  write_input(Dump { began: clock(dump_began), records: @records.map(each => each.line()) }, nodes)
  write_file("in/README", "")  // A file that isn't a listing is ignored.
}

fn once_each(lines: [Stored]) -> List<Stored> {
  var copies = List<Stored>()
  for line in lines {
    same = lines.filter(other => Stored { ..other, written: line.written } == line)
    copies.push_unique(same.max_by(other => other.written) else panic("it has the line itself"))
  }

  copies
}

// Returns the world without the listings that are set aside, or repeated lines. The rules below
// take that one.
pub fn World.believed(self) -> World {
  machines = @machines.map(machine => {
    if machine.began is some(began) and (began - dump_began).abs() > @window {
      Machine { ..machine, began: none, stored: [], is_set_aside: true }
    } else {
      Machine { ..machine, stored: once_each(machine.stored) }
    }
  })

  World { ..self, machines }
}

fn World.has_recent(self, object: Str, generation: Int) -> Bool {
  @machines.any(machine => machine.stored.any(item => {
    item.object == object
      and item.generation == generation
      and item.written >= dump_began - @grace - @skew
  }))
}

fn World.has_newer(self, record: Record) -> Bool {
  @machines.any(machine => machine.stored.any(item => {
    item.generation > record.generation and @has_recent(record.object, item.generation)
  }))
}

fn World.lists(self, record: Record, index: Int, node: Int) -> Bool {
  @machines[node].stored.any(item => {
    item.object == record.object and item.generation == record.generation and item.index == index
  })
}

fn World.is_possibly_moved(self, record: Record, index: Int, node: Int) -> Bool {
  began = @machines[node].began else panic("a node that lists a copy has a listing")
  homes = record.homes.filter(home => home.index == index)
  not homes.any(home => home.node == node) and homes.any(home => began - home.placed <= @skew)
}

type State = seen | too_new | unknown | missing | possibly_moved

// Returns the index, the node and the state of each copy that was listed or cataloged.
fn World.copies(self, record: Record) -> List<(Int, Int, State)> {
  var copies = List<(Int, Int, State)>()
  for home in record.homes {
    if @lists(record, home.index, home.node) { continue }
    if copies.any(item => (item.0, item.1) == (home.index, home.node)) { continue }
    mentions = record.homes.filter(each => (each.index, each.node) == (home.index, home.node))
    machine = @machines[home.node]
    got_past = machine.is_finished or machine.stored.any(item => item.object > record.object)
    state: State = if machine.began is some(began) and got_past and not @has_newer(record) {
      if mentions.any(each => began - each.placed <= @skew) { :too_new } else { :missing }
    } else {
      :unknown
    }

    copies.push((home.index, home.node, state))
  }

  for index in 0..record.total {
    for node in 0..@machines.size {
      if not @lists(record, index, node) { continue }
      state: State = if @is_possibly_moved(record, index, node) { :possibly_moved } else { :seen }
      copies.push((index, node, state))
    }
  }

  copies.sorted_by(item => item.0)
}

// Counts the fragments that have a copy in one of `states`, outside the racks whose bits are set.
fn World.fragments_left(self, record: Record, states: [State], failed: Int = 0) -> Int {
  Set.of(@copies(record).filter_map(((index, node, state)) => {
    if states.has(state) and ((failed >> @machines[node].rack) & 1) == 0 { index } else { none }
  })).size
}

fn World.survives(self, record: Record, states: [State]) -> Int {
  var fewest_fatal = rack_count
  for failed in 0..(1 << rack_count) {
    if @fragments_left(record, states, failed) < record.needed {
      fewest_fatal = min(fewest_fatal, Int(u8(failed).count_ones()))
    }
  }

  fewest_fatal - 1
}

pub fn World.repairs(self) -> Text {
  var rows = List<(Int, Int, Int, Text, Text)>()
  for record in @records {
    copies = @copies(record)
    var lost = List<Text>()
    for index in 0..record.total {
      if copies.all(item => item.0 != index or item.2 == :missing) { lost.push("{index}") }
    }

    survives = @survives(record, [:seen, :too_new])
    is_whole = lost.is_empty() and copies.all(item => item.2 is :seen | :too_new | :possibly_moved)
    is_unrecorded = copies.any(item => record.homes.all(home => home.index != item.0))
    if is_whole and not is_unrecorded and survives >= @target { continue }

    var details = "{record.generation}\t{list(lost)}"
    columns: List<List<State>> = [[:unknown, :possibly_moved], [:missing], [:too_new]]
    for states in columns {
      details += "\t"
        + list(copies.filter(item => states.has(item.2)).map(item => "{item.0}@n{item.1}"))
    }

    var notes = List<Text>()
    if @has_newer(record) { notes.push("newer-generation") }
    if is_unrecorded { notes.push("unrecorded") }
    details += "\t" + list(notes)
    at_best = @survives(record, [:seen, :too_new, :unknown, :possibly_moved])
    spare = @fragments_left(record, [:seen, :too_new]) - record.needed
    rows.push((survives, at_best, spare, record.object, details))
  }

  "survives\tat_best\tspare\tobject\tgeneration\tlost\tunknown\tmissing\ttoo_new\tnotes\n"
    + rows.sorted().map(row => "{row.0}\t{row.1}\t{row.2}\t{row.3}\t{row.4}\n").join("")
}

pub fn World.abandoned(self) -> Text {
  var text = "node\tobject\tgeneration\tindex\twritten\treason\n"
  for object in object_names {
    for node, machine in @machines {
      for item in machine.stored {
        if item.object != object or @has_recent(object, item.generation) { continue }
        var reason = "uncataloged"
        if @records.first_where(record => record.object == object) is some(record) {
          if item.generation == record.generation { continue }
          at_home = record.homes.filter(home => @lists(record, home.index, home.node))
          if Set.of(at_home.map(home => home.index)).size < record.needed { continue }
          reason = if item.generation > record.generation { "uncommitted" } else { "superseded" }
        }

        text.add(
          "n{node}\t{object}\t{item.generation}\t{item.index}\t{clock(item.written)}\t{reason}\n"
        )
      }
    }
  }

  text
}

// If the run is refused, returns a part of the message.
pub fn World.refusal(self) -> Text? {
  if @machines.all(machine => machine.began is none) {
    has_header = @machines.any(machine => machine.is_set_aside)
    return if has_header { "no listing began within --window" } else { "--listings" }
  }

  for at, record in @records {
    times = [record.written] + record.homes.map(home => home.placed)
    if times.first_where(time => time - dump_began > @window) is some(late) {
      return "catalog:{at + 2}: \"{clock(late)}\" is more than --window"
    }
  }

  uncataloged = @abandoned().count("\tuncataloged\n")
  listed = @machines.sum(machine => machine.stored.size)
  if uncataloged > listed * @max_uncataloged / 100 {
    " {uncataloged} of the {listed} "
  } else {
    none
  }
}

pub fn World.summary(self) -> Text {
  var text = "dump began: {clock(dump_began)}\n", unlisted = "", starts = List<Int>()
  for node, machine in @machines {
    if machine.began is some(began) and (machine.is_finished or not machine.stored.is_empty()) {
      starts.push(began)
      if not machine.is_finished { unlisted.add("  stopped early: n{node}\n") }
    } else if machine.is_set_aside {
      unlisted.add("  set aside: n{node}\n")
    } else {
      unlisted.add("  silent: n{node}\n")
    }
  }

  if starts.min() is some(oldest) { text.add("oldest listing began: {clock(oldest)}\n") }
  text.add("nodes fully listed: {@machines.size - unlisted.count("\n")} of {@machines.size}\n")

  not_missing: List<State> = [:seen, :too_new, :unknown, :possibly_moved]
  beyond_repair = @records.count(record => @fragments_left(record, not_missing) < record.needed)
  short = @records.count(record => @fragments_left(record, [:seen, :too_new]) < record.needed)
  copies = @records.flat_map(record => @copies(record))
  abandoned = @abandoned().lines().size - 1
  unused = @machines.sum(machine => machine.stored.count(item => {
    not @records.any(record => {
      (record.object, record.generation) == (item.object, item.generation)
        and item.index < record.total
    })
  }))

  text + unlisted + """
    objects queued: {@repairs().lines().size - 1} of {@records.size}
      beyond repair: {beyond_repair}
      rebuildable only if unknown copies exist: {short - beyond_repair}
    fragments lost: {@records.sum(record => record.total - @fragments_left(record, not_missing))}
    copies unknown: {copies.count(item => item.2 is :unknown | :possibly_moved)}
    copies too new for their listing: {copies.count(item => item.2 is :too_new)}
    copies abandoned: {abandoned}
    copies unused, but not safe to remove: {unused - abandoned}

    """
}

data Held { index: Int, node: Int, rack: Int }

fn World.held(self, record: Record, states: [State]) -> List<Held> {
  @copies(record)
    .filter(item => states.has(item.2))
    .map(((index, node, _)) => Held { index, node, rack: @machines[node].rack })
}

fn survives_with(counted: [Held], needed: Int) -> Int {
  var fewest_fatal = rack_count
  for failed in 0..(1 << rack_count) {
    left = counted.filter(held => ((failed >> held.rack) & 1) == 0)
    if Set.of(left.map(held => held.index)).size < needed {
      fewest_fatal = min(fewest_fatal, Int(u8(failed).count_ones()))
    }
  }

  fewest_fatal - 1
}

fn confined_to(rack: Int, counted: [Held]) -> Set<Int> {
  Set.of(counted.map(held => held.index).filter(index => {
    counted.all(held => held.index != index or held.rack == rack)
  }))
}

// `earlier` has the destination of each step that was kept for an earlier object.
fn World.destination(self, index: Int, counted: [Held], unknown: [Held], earlier: [Int]) -> Int? {
  var choices = List<(Int, Int, Int, Int)>()
  for node, machine in @machines {
    if machine.began is none or not machine.is_finished { continue }
    if counted.any(held => held.node == node) or unknown.any(held => held.node == node) { continue }
    if counted.any(held => held.index == index and held.rack == machine.rack) { continue }
    choices.push(
      (
        counted.count(held => held.rack == machine.rack),
        unknown.count(held => held.rack == machine.rack),
        earlier.count(each => each == node),
        node,
      )
    )
  }

  (try choices.min()).3
}

// Returns the copy that each of the object's steps adds.
fn World.steps(self, record: Record, earlier: [Int]) -> List<Held> {
  var counted = @held(record, [:seen, :too_new]), steps = List<Held>(), tried = Set<Int>()
  unknown = @held(record, [:unknown, :possibly_moved])
  if survives_with(counted, record.needed) == -1 or @has_newer(record) { return [] }

  var kept = 0
  loop {
    // Each candidate has the number of its rule, its priority under that rule, and its index.
    var candidates = List<(Int, Int, Int)>()
    for index in 0..record.total {
      if counted.any(held => held.index == index) { continue }
      candidates.push((if unknown.any(held => held.index == index) { 2 } else { 1 }, 0, index))
    }

    for rack in 0..rack_count {
      confined = confined_to(rack, counted)
      for index in confined { candidates.push((3, -confined.size, index)) }
    }

    (rule, _, index) = candidates.filter(each => not tried.has(each.2)).min() else break
    before = survives_with(counted, record.needed)
    if rule > 1 and before >= @target { break }

    tried.add(index)
    node = @destination(index, counted, unknown, earlier) else continue
    added = Held { index, node, rack: @machines[node].rack }
    counted.push(added)
    survives_after = survives_with(counted, record.needed)
    steps.push(added)
    if rule == 1 or survives_after > before { kept = steps.size }
  }

  steps[..kept]
}

// Returns a step's action and its sources.
fn describe(index: Int, counted: [Held], record: Record) -> Text {
  var sources = List<Text>()
  for other in 0..record.total {
    node = counted.filter(held => held.index == other).map(held => held.node).min() else continue
    if other == index { return "copy\t{index}@n{node}" }
    sources.push("{other}@n{node}")
  }

  "rebuild\t{list(sources[..record.needed])}"
}

// Returns each step's object and the copy that it adds, from the top of the plan down.
fn World.whole_plan(self) -> List<(Text, Held)> {
  var added_to = Map<Text, List<Held>>(), earlier = List<Int>()
  for record in @records {
    added_to[record.object] = @steps(record, earlier)
    earlier.append(added_to[record.object].map(added => added.node))
  }

  var plan = List<(Text, Held)>()
  for row in @repairs().lines()[1..] {
    object = row.split('\t').list()[3]
    for added in added_to[object] { plan.push((object, added)) }
  }

  plan
}

// The object's counted copies once these steps are done.
fn World.held_after(self, record: Record, steps: [(Text, Held)]) -> List<Held> {
  @held(record, [:seen, :too_new])
    + steps.filter(step => step.0 == record.object).map(step => step.1)
}

// Returns plan.tsv, and the lines that --plan and --max-per-node add to the summary.
pub fn World.plan(self, limit: Int? = none) -> (Text, Text) {
  var text = "object\tgeneration\tindex\taction\tfrom\tto\tsurvives_after\n"
  var stayed = List<(Text, Held)>(), put_off = 0
  for (object, added) in @whole_plan() {
    if stayed.count(step => step.1.node == added.node) == limit {
      put_off += 1
      continue
    }

    stayed.push((object, added))
    record = @records.first_where(each => each.object == object) else panic("it's queued")
    how = describe(added.index, @held_after(record, []), record)
    survives_after = survives_with(@held_after(record, stayed), record.needed)
    text.add(
      "{object}\t{record.generation}\t{added.index}\t{how}\tn{added.node}\t{survives_after}\n"
    )
  }

  var left_lost = 0, left_under = 0
  for record in @records {
    after = @held_after(record, stayed)
    not_lost = after + @held(record, [:unknown, :possibly_moved])
    left_lost += record.total - Set.of(not_lost.map(held => held.index)).size
    if survives_with(after, record.needed) < @target { left_under += 1 }
  }

  totals = """
    rebuilds planned: {text.count("\trebuild\t")}
    copies planned: {text.count("\tcopy\t")}
    fragments left lost: {left_lost}
    objects left under the target: {left_under}

    """
  (text, if limit is none { totals } else { "{totals}steps put off: {put_off}\n" })
}

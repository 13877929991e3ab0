// Reads the catalog and the listings in step, and gathers what they say of one object at a time.
import io
import ./cluster { Entry, Margin, Node, NodeId, Object, Sighting }
import ./formats
import ./lines { BadInput, quoted }
import ./listings { Answer, listing_path, refuse_unknown_listings, refuse_unsupported_dump }
import ./records { Record, RecordFile }
import ./repeats { has_copy, without_repeats }
import ./roster { Roster, read_roster }

// The listing of a node that answered.
unique type Cursor { node: NodeId, began: Moment, file: RecordFile }

// A listing's position in `cursors`, and the name of its current record. With a name of its own,
// an item keeps its place in the heap while its file moves on.
data Waiting { name: List<u8>, at: Size }

pub unique type Merge {
  pub readonly dump_began: Moment,
  // How far from then a time can be, and still belong with this dump.
  pub readonly window: Margin,
  // How each node has answered. A listing counts as complete until it's found to stop early.
  pub readonly answers: List<Answer> = [],
  roster: Roster,
  catalog: RecordFile,
  cursors: List<Cursor> = [],
  // The listings that haven't ended, with the least name on top.
  waiting: Heap<Waiting> = Heap(),
  // The name of the object that `next` returned last.
  latest: ProofOnly<List<u8>?> = proof_only(none),
}

// The heap has each listing that's at a record, once and under that record's name.
spec fn is_heap_of(waiting: [Waiting], cursors: [Cursor]) -> Bool {
  is_heap(waiting, (a, b) => comes_first(a, b))
    and waiting.all_distinct(item => item.at)
    and (every item in waiting {
      item.at < cursors.size
        and cursors[item.at].file.is_at_record()
        and cursors[item.at].file.name == item.name
    })
    and every at, cursor in cursors {
      if cursor.file.is_at_record() {
        any item in waiting { item.at == at }
      }
    }
}

// A node counts as listed just while it has a listing that hasn't been cut short.
spec fn marks_silent_nodes(nodes: [Node], cursors: [Cursor]) -> Bool {
  cursors.all_distinct(cursor => cursor.node)
    and (every cursor in cursors {
      cursor.node < nodes.size
        and cursor.file.position is some(position)
        and nodes[cursor.node].listed == if position == :cut_short { none } else { cursor.began }
    })
    and every id, node in nodes {
      node.listed is none or any cursor in cursors { cursor.node == id }
    }
}

// They have the same names and racks, and the same listing times unless they've gone silent.
spec fn are_same_nodes(now: [Node], before: [Node]) -> Bool {
  now.size == before.size
    and every id, was in before { now[id] == was or now[id] == Node { ..was, listed: none } }
}

spec fn Merge.is_in_window(self, time: Moment) -> Bool {
  @dump_began - @window <= time <= @dump_began + @window
}

spec fn Merge.is_consistent(self) -> Bool {
  @catalog.position is some(:at_record | :finished)
    and is_heap_of(@waiting.items(), @cursors)
    and marks_silent_nodes(@roster.nodes, @cursors)
    and every cursor in @cursors { @is_in_window(cursor.began) }
}

spec fn is_up_to(name: [u8], latest: [u8]?) -> Bool { latest is some(limit) and name <= limit }

// The file has passed all of its records up to that name, and no others.
spec fn has_just_passed(file: RecordFile, latest: [u8]?) -> Bool {
  (every record in file.passed { is_up_to(record.name, latest) })
    and not (file.is_at_record() and is_up_to(file.name, latest))
}

// This holds from when a merge is opened until one of its calls fails.
pub spec fn Merge.is_in_step(self) -> Bool {
  @is_consistent()
    and has_just_passed(@catalog, @latest)
    and every cursor in @cursors { has_just_passed(cursor.file, @latest) }
}

// The sighting is what that record of the listing says.
spec fn is_read_from(sighting: Sighting, record: Record, node: NodeId, began: Moment) -> Bool {
  opaque

  formats.parse_sighting(record.line, node, began) returns parsed and parsed == sighting
}

spec fn is_entry_of(entry: Entry?, record: Record, roster: Roster, window_end: Moment) -> Bool {
  opaque

  formats.parse_entry(record.line, roster, window_end) returns parsed and entry == parsed
}

// Each record that the listing passed since `latest` has this name, and its copy was sighted.
spec fn is_gathered(cursor: Cursor, latest: [u8]?, name: [u8], sightings: [Sighting]) -> Bool {
  every record in cursor.file.passed {
    is_up_to(record.name, latest)
      or (record.name == name and any listed: Sighting {
        is_read_from(listed, record, cursor.node, cursor.began) and has_copy(sightings, listed)
      })
  }
}

// Some listing has a record of this sighting, under this name.
spec fn was_listed(sighting: Sighting, name: [u8], cursors: [Cursor]) -> Bool {
  any cursor in cursors {
    any record in cursor.file.passed {
      record.name == name and is_read_from(sighting, record, cursor.node, cursor.began)
    }
  }
}

pub fn Merge.open(catalog_path: Path, nodes_path: Path, listings: Path, window: Margin) -> Merge {
  claim if succeeds { result.is_in_step() and result.window == window }

  // The dump began when its header says.
  claim if succeeds {
    last formats.parse_catalog_header(_) returned began and result.dump_began == began
  }

  // At least one listing's header bears that time out.
  claim if succeeds {
    any formats.parse_listing_header(_, _) returned began { result.is_in_window(began) }
  }

  // A bad line is never passed over, or taken for a node's silence.
  claim if succeeds {
    Roster.add never failed
      and formats.parse_catalog_header never failed
      and formats.parse_listing_header never failed
      and RecordFile.advance never failed
  }

  roster = read_roster(nodes_path)
  refuse_unknown_listings(listings, roster)

  var catalog = RecordFile.open(catalog_path)
  if not catalog.next_whole_line() { fail unfinished(catalog) }
  dump_began = formats.parse_catalog_header(catalog.line()) catch e {
    fail catalog.error(e.message)
  }

  var merge = Merge { dump_began, window, roster, catalog }
  merge.advance_catalog()
  for node in 0..merge.roster.nodes.size {
    invariant merge.dump_began == dump_began
    invariant (every answer in merge.answers { not answer.supports_dump() })
      or any formats.parse_listing_header(_, _) returned began { merge.is_in_window(began) }

    answer = merge.open_listing(node, listings)
    merge.answers.push(answer)
  }

  refuse_unsupported_dump(merge.answers, dump_began)
  merge
}

// Every object that an unfinished dump left out would look abandoned.
fn unfinished(catalog: RecordFile) -> BadInput {
  catalog.error("the dump is unfinished: it has to close with an end line and a newline")
}

fn Merge.advance_catalog(edit self) {
  @catalog.advance()
  if @catalog.position == :cut_short { fail unfinished(@catalog) }
}

fn Merge.open_listing(edit self, node: NodeId, folder: Path) -> Answer {
  proved require @latest is none
  proved require @is_in_step() and every cursor in @cursors { cursor.node < node }
  claim @latest is none
  claim if succeeds {
    @is_in_step() and every cursor in @cursors { cursor.node <= node }
  }

  // A node that answered is listed as of the time in its header, and any other is silent.
  claim if succeeds {
    if result == :complete {
      any formats.parse_listing_header(_, _) returned began { @roster.nodes[node].listed == began }
    } else {
      @roster.nodes[node].listed is none
    }
  }

  // A listing is set aside just when it began outside the window.
  claim if succeeds {
    (result == :set_aside)
      == any formats.parse_listing_header(_, _) returned began { not @is_in_window(began) }
  }

  // Nothing past its header is then checked, and it leaves no more trace than a missing one does.
  claim every formats.parse_listing_header(_, _) returned began { @is_in_window(began) or succeeds }
  claim if succeeds and result != :complete { identical(self, old self) }

  name = @roster.nodes[node].name
  var file = RecordFile.open(listing_path(folder, name)) catch io.Error { reason: :missing, .. } {
    return :silent
  }

  if not file.next_whole_line() { return :silent }
  began = formats.parse_listing_header(file.line(), name) catch e { fail file.error(e.message) }
  if max(began - @dump_began, @dump_began - began) > @window { return :set_aside }
  file.advance()
  if file.position == :cut_short { return :header_only }
  if file.is_at_record() {
    @waiting.push(Waiting { name: file.name, at: @cursors.size }, (a, b) => comes_first(a, b))
  }

  @cursors.push(Cursor { node, began, file })
  @roster.nodes[node].listed = began
  :complete
}

fn comes_first(a: Waiting, b: Waiting) -> Bool { (a.name[..], a.at) < (b.name[..], b.at) }

pub spec fn Merge.is_finished(self) -> Bool {
  @catalog.position == :finished and every cursor in @cursors { not cursor.file.is_at_record() }
}

pub spec fn Merge.is_fully_listed(self, node: Int) -> Bool {
  any cursor in @cursors { cursor.node == node and cursor.file.position == :finished }
}

// `next` has returned this object or a later one.
pub spec fn Merge.has_reached(self, name: [u8]) -> Bool { is_up_to(name, @latest) }

// The nodes, as they stand for the object that `next` returned last.
pub fn Merge.nodes(self) -> [Node] { @roster.nodes }

fn Merge.least_listed_name(self) -> [u8]? {
  proved require @is_consistent()
  claim every cursor in @cursors {
    if cursor.file.is_at_record() { result is some(least) and least <= cursor.file.name }
  }

  // Every such listing is in the heap, and nothing there comes before its top.
  proof heap_root_is_minimum(@waiting.items(), (a, b) => comes_first(a, b))
  (try @waiting.peek()).name
}

fn Merge.least_name(self) -> [u8]? {
  proved require @is_consistent()

  if not @catalog.is_at_record() { return @least_listed_name() }
  if @least_listed_name() is some(listed) and listed < @catalog.name[..] {
    listed
  } else {
    @catalog.name
  }
}

// Returns the next object by name. Until it has returned none, the input may yet turn out to be
// bad.
pub fn Merge.next(edit self) -> Object? {
  proved require @is_in_step()
  claim never uses RecordFile.next_whole_line except [RecordFile.advance]

  // Objects come once each, in order. Every file has then passed all of its records of this one.
  claim if succeeds { @is_in_step() }
  claim if succeeds and result is some(object) {
    @latest == object.name and not is_up_to(object.name, old @latest)
  }

  // An object has the entry that the catalog has under its name, if any. No entry is skipped.
  claim if succeeds and result is some(object) {
    every record in @catalog.passed {
      is_up_to(record.name, old @latest)
        or (record.name == object.name
          and is_entry_of(object.entry, record, old @roster, @dump_began + @window))
    }
  }

  claim if succeeds and result is some(object) and object.entry is not none {
    any record in @catalog.passed { record.name == object.name }
  }

  // It has every copy that's listed under its name, at its latest time, and no others.
  claim if succeeds and result is some(object) {
    every cursor in @cursors {
      is_gathered(cursor, old @latest, object.name, object.sightings)
    }
  }

  claim if succeeds and result is some(object) {
    every sighting in object.sightings { was_listed(sighting, object.name, @cursors) }
  }

  // It has each copy once, however often that was listed.
  claim if succeeds and result is some(object) {
    object.sightings.all_distinct(sighting => sighting.copy_id())
  }

  // A node is silent just when it has no listing that's finished or has got past this object.
  claim if succeeds and result is some(object) {
    every id, node in @nodes() {
      (node.listed is not none) == any cursor in @cursors {
        cursor.node == id
          and (cursor.file.position == :finished
            or (cursor.file.is_at_record() and cursor.file.name > object.name))
      }
    }
  }

  // Nothing else about a node changes.
  claim if succeeds { are_same_nodes(@nodes(), (old self).nodes()) }

  // Only a listing from within the window can show a copy, or that its node lacks one.
  claim (@dump_began, @window) == (old @dump_began, old @window)
  claim if succeeds {
    (every cursor in @cursors { @is_in_window(cursor.began) }) and every node in @nodes() {
      if node.listed is some(began) { @is_in_window(began) }
    }
  }

  // No copy is taken to have been placed after the window, which would make it too new to lose.
  claim if succeeds and result?.entry is some(entry) {
    every homes in entry.fragments {
      every home in homes { home.placed <= @dump_began + @window }
    }
  }

  // It only runs out when every file has, and the catalog has closed with its end line.
  claim if succeeds and result is none { @is_finished() and @latest == old @latest }

  name = copy try @least_name()
  entry: Entry? = if @catalog.is_at_record() and @catalog.name == name {
    @take_entry(name)
  } else {
    none
  }

  sightings = without_repeats(@take_sightings(name))
  @latest = proof_only(name)
  Object { name, entry, sightings }
}

fn Merge.take_sightings(edit self, name: [u8]) -> List<Sighting> {
  proved require @is_consistent() and not is_up_to(name, @latest)
  proved require every cursor in @cursors {
    has_just_passed(cursor.file, @latest)
      and if cursor.file.is_at_record() { cursor.file.name >= name }
  }

  claim identical(@catalog, old @catalog) and @latest == old @latest
  claim if succeeds {
    @is_consistent() and are_same_nodes(@roster.nodes, old @roster.nodes)
  }

  claim if succeeds {
    every cursor in @cursors {
      has_just_passed(cursor.file, name) and is_gathered(cursor, @latest, name, result)
    }
  }

  claim if succeeds {
    every sighting in result { was_listed(sighting, name, @cursors) }
  }

  var sightings = List<Sighting>()
  while @least_listed_name() is some(listed) and listed == name {
    invariant every cursor in @cursors {
      if cursor.file.is_at_record() { cursor.file.name >= name }
    }

    invariant every cursor in @cursors { is_gathered(cursor, @latest, name, sightings) }

    sightings.push(@take_sighting())
  }

  sightings
}

fn Merge.take_entry(edit self, name: [u8]) -> Entry {
  entry = formats.parse_entry(@catalog.line(), @roster, @dump_began + @window) catch e {
    fail @catalog.error(e.message)
  }

  @advance_catalog()
  if @catalog.is_at_record() and @catalog.name == name {
    fail @catalog.error("the object {quoted(name)} appears twice")
  }

  entry
}

spec fn has_taken(was: Cursor, now: Cursor, sighting: Sighting) -> Bool {
  record = Record { name: was.file.name, line: was.file.line() }
  (now.node, now.began) == (was.node, was.began)
    and now.file.passed == was.file.passed + [record]
    and now.file.name >= was.file.name
    and is_read_from(sighting, record, was.node, was.began)
}

fn Merge.take_sighting(edit self) -> Sighting {
  proved require @is_consistent() and not @waiting.is_empty()
  claim if succeeds { @is_consistent() and @cursors.size == old @cursors.size }
  claim if succeeds { are_same_nodes(@roster.nodes, old @roster.nodes) }

  // The listing on top of the heap moves on by one record, and the others stay where they are.
  spec top = old @waiting.items()[0].at
  claim if succeeds {
    every at, was in old @cursors {
      if at == top { has_taken(was, @cursors[at], result) } else { identical(@cursors[at], was) }
    }
  }

  at = @waiting.peek()?.at else panic("a listing is waiting")
  edit cursor = @cursors[at]
  sighting = formats.parse_sighting(cursor.file.line(), cursor.node, cursor.began) catch e {
    fail cursor.file.error(e.message)
  }

  cursor.file.advance()
  position = cursor.file.position
  if position == :cut_short {
    // The node may have more of this object too, so it's silent from here on.
    @roster.nodes[cursor.node].listed = none
    @answers[cursor.node] = :stopped_early
  }

  if position == :at_record {
    @waiting.replace_first(Waiting { name: cursor.file.name, at }, (a, b) => comes_first(a, b))
  } else {
    @waiting.pop((a, b) => comes_first(a, b))
  }

  sighting
}

// Reads the catalog and the listings in step, and gathers what they say of one object at a time.
import io
import ./cluster { Entry, Node, NodeId, Object, Sighting }
import ./formats { Malformed, Roster }
import ./records { BadInput, RecordFile, bad_line }

const listing_suffix = ".list"

pub type Answer = complete | silent | stopped_early

// The listing of a node that answered.
unique type Cursor { node: NodeId, began: Moment, file: RecordFile }

// A listing's position in `cursors`, and the name of its current record. With a name of its own,
// an item keeps its place in the heap while its file moves on.
data Waiting { name: List<u8>, at: Size }

pub unique type Merge {
  pub readonly dump_began: Moment,
  // How each node has answered. A listing counts as complete until it's found to stop early.
  pub readonly answers: List<Answer> = [],
  roster: Roster,
  catalog: RecordFile,
  cursors: List<Cursor> = [],
  // The listings that haven't ended, with the least name on top.
  waiting: Heap<Waiting> = Heap(),
}

// The heap has each listing that's at a record, once and under that record's name.
spec fn is_heap_of(waiting: [Waiting], cursors: [Cursor]) -> Bool {
  is_heap(waiting, (a, b) => comes_first(a, b))
    and waiting.all_distinct(item => item.at)
    and (every item in waiting {
      item.at < cursors.size
        and cursors[item.at].file.is_at_record()
        and cursors[item.at].file.name == item.name
    })
    and every at, cursor in cursors {
      if cursor.file.is_at_record() {
        any item in waiting { item.at == at }
      }
    }
}

// A node counts as listed just while it has a listing that hasn't been cut short.
spec fn marks_silent_nodes(nodes: [Node], cursors: [Cursor]) -> Bool {
  cursors.all_distinct(cursor => cursor.node)
    and (every cursor in cursors {
      cursor.node < nodes.size
        and cursor.file.position is some(position)
        and nodes[cursor.node].listed == if position == :cut_short { none } else { cursor.began }
    })
    and every id, node in nodes {
      node.listed is none or any cursor in cursors { cursor.node == id }
    }
}

// This holds from when a merge is opened until one of its calls fails.
pub spec fn Merge.is_in_step(self) -> Bool {
  @catalog.position is some(:at_record | :finished)
    and is_heap_of(@waiting.items(), @cursors)
    and marks_silent_nodes(@roster.nodes, @cursors)
}

fn read_roster(path: Path) -> Roster {
  claim if succeeds {
    every node in result.nodes { node.listed is none }
  }

  reader = io.reader(path)
  file_name = reader.name
  var roster = Roster.new(), line_number = 0
  reader.each_line(line => {
    invariant every node in roster.nodes { node.listed is none }

    line_number += 1
    if not line.is_empty() {
      roster.add(line) catch Malformed(e) { fail bad_line(file_name, line_number, e.message) }
    }
  })

  roster
}

// A listing that nobody reads could have the only copies of something.
fn refuse_unknown_listings(folder: Path, roster: Roster) {
  for name in io.list_names(folder) {
    if name.strip_suffix(listing_suffix) is some(node) and roster.find(node) is none {
      fail BadInput { message: "{name} is a listing of a node that isn't in the nodes file" }
    }
  }
}

pub fn Merge.open(catalog_path: Path, nodes_path: Path, listings: Path) -> Merge {
  claim if succeeds { result.is_in_step() }

  roster = read_roster(nodes_path)
  refuse_unknown_listings(listings, roster)

  var catalog = RecordFile.open(catalog_path)
  if not catalog.next_whole_line() { fail unfinished(catalog) }
  dump_began = formats.parse_catalog_header(catalog.line()) catch e {
    fail catalog.error(e.message)
  }

  var merge = Merge { dump_began, roster, catalog }
  merge.advance_catalog()
  for node in 0..merge.roster.nodes.size {
    invariant merge.is_in_step() and every cursor in merge.cursors { cursor.node < node }

    answer = merge.open_listing(node, listings)
    merge.answers.push(answer)
  }

  merge
}

// Every object that an unfinished dump left out would look abandoned.
fn unfinished(catalog: RecordFile) -> BadInput {
  catalog.error("the dump is unfinished: it has to close with an end line and a newline")
}

fn Merge.advance_catalog(edit self) {
  @catalog.advance()
  if @catalog.position == :cut_short { fail unfinished(@catalog) }
}

fn Merge.open_listing(edit self, node: NodeId, folder: Path) -> Answer {
  proved require @is_in_step() and every cursor in @cursors { cursor.node < node }
  claim if succeeds {
    @is_in_step() and every cursor in @cursors { cursor.node <= node }
  }

  name = @roster.nodes[node].name
  file_name = name + listing_suffix
  var file = RecordFile.open("{folder}/{file_name}") catch io.Error { reason: :missing, .. } {
    return :silent
  }

  if not file.next_whole_line() { return :silent }
  began = formats.parse_listing_header(file.line(), name) catch e { fail file.error(e.message) }
  file.advance()
  if file.position == :cut_short { return :silent }
  if file.is_at_record() {
    @waiting.push(Waiting { name: file.name, at: @cursors.size }, (a, b) => comes_first(a, b))
  }

  @cursors.push(Cursor { node, began, file })
  @roster.nodes[node].listed = began
  :complete
}

fn comes_first(a: Waiting, b: Waiting) -> Bool { (a.name[..], a.at) < (b.name[..], b.at) }

// The nodes, as they stand for the object that `next` returned last.
pub fn Merge.nodes(self) -> [Node] { @roster.nodes }

fn Merge.least_listed_name(self) -> [u8]? { (try @waiting.peek()).name }

fn Merge.least_name(self) -> [u8]? {
  if not @catalog.is_at_record() { return @least_listed_name() }
  if @least_listed_name() is some(listed) and listed < @catalog.name[..] {
    listed
  } else {
    @catalog.name
  }
}

// Returns the next object by name. Until it has returned none, the input may yet turn out to be
// bad.
pub fn Merge.next(edit self) -> Object? {
  proved require @is_in_step()
  claim if succeeds { @is_in_step() }

  name = copy try @least_name()
  entry: Entry? = if @catalog.is_at_record() and @catalog.name == name {
    @take_entry(name)
  } else {
    none
  }

  var sightings = List<Sighting>()
  while @least_listed_name() is some(listed) and listed == name {
    invariant @is_in_step()

    sightings.push(@take_sighting())
  }

  Object { name, entry, sightings }
}

fn Merge.take_entry(edit self, name: [u8]) -> Entry {
  entry = formats.parse_entry(@catalog.line(), @roster) catch e { fail @catalog.error(e.message) }
  @advance_catalog()
  if @catalog.is_at_record() and @catalog.name == name {
    fail @catalog.error("the object {formats.quoted(name)} appears twice")
  }

  entry
}

fn Merge.take_sighting(edit self) -> Sighting {
  proved require @is_in_step()
  claim if succeeds { @is_in_step() }

  at = @waiting.peek()?.at else panic("a listing is waiting")
  edit cursor = @cursors[at]
  sighting = formats.parse_sighting(cursor.file.line(), cursor.node, cursor.began) catch e {
    fail cursor.file.error(e.message)
  }

  cursor.file.advance()
  position = cursor.file.position
  if position == :cut_short {
    // The node may have more of this object too, so it's silent from here on.
    @roster.nodes[cursor.node].listed = none
    @answers[cursor.node] = :stopped_early
  }

  if position == :at_record {
    @waiting.replace_first(Waiting { name: cursor.file.name, at }, (a, b) => comes_first(a, b))
  } else {
    @waiting.pop((a, b) => comes_first(a, b))
  }

  sighting
}

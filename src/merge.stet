// Reads the catalog and the listings in step, and gathers what they say of one object at a time.
import io
import ./cluster { Entry, Node, NodeId, Object, Sighting }
import ./formats { Malformed, Roster }
import ./records { BadInput, RecordFile, bad_line }

const listing_suffix = ".list"

pub type Answer = complete | silent | stopped_early

// A listing that has a record waiting to be merged.
unique type Cursor { node: NodeId, began: Moment, file: RecordFile }

pub unique type Merge {
  pub readonly dump_began: Moment,
  // How each node has answered. A listing counts as complete until it's found to stop early.
  pub readonly answers: List<Answer> = [],
  roster: Roster,
  catalog: RecordFile,
  cursors: List<Cursor> = [],
  // The positions in `cursors` of the listings that haven't ended, with the least name on top.
  waiting: Heap<Size> = Heap(),
}

fn read_roster(path: Path) -> Roster {
  reader = io.reader(path)
  file_name = reader.name
  var roster = Roster.new(), line_number = 0
  reader.each_line(line => {
    line_number += 1
    if not line.is_empty() {
      roster.add(line) catch Malformed(e) { fail bad_line(file_name, line_number, e.message) }
    }
  })

  roster
}

// A listing that nobody reads could have the only copies of something.
fn refuse_unknown_listings(folder: Path, roster: Roster) {
  for name in io.list_names(folder) {
    if name.strip_suffix(listing_suffix) is some(node) and roster.find(node) is none {
      fail BadInput { message: "{name} is a listing of a node that isn't in the nodes file" }
    }
  }
}

pub fn Merge.open(catalog_path: Path, nodes_path: Path, listings: Path) -> Merge {
  roster = read_roster(nodes_path)
  refuse_unknown_listings(listings, roster)

  var catalog = RecordFile.open(catalog_path)
  if not catalog.next_whole_line() { fail unfinished(catalog) }
  dump_began = formats.parse_catalog_header(catalog.line()) catch e {
    fail catalog.error(e.message)
  }

  var merge = Merge { dump_began, roster, catalog }
  merge.advance_catalog()
  for node in 0..merge.roster.nodes.size {
    answer = merge.open_listing(node, listings)
    merge.answers.push(answer)
  }

  merge
}

// Every object that an unfinished dump left out would look abandoned.
fn unfinished(catalog: RecordFile) -> BadInput {
  catalog.error("the dump is unfinished: it has to close with an end line and a newline")
}

fn Merge.advance_catalog(edit self) {
  @catalog.advance()
  if @catalog.position == :cut_short { fail unfinished(@catalog) }
}

fn Merge.open_listing(edit self, node: NodeId, folder: Path) -> Answer {
  name = @roster.nodes[node].name
  file_name = name + listing_suffix
  var file = RecordFile.open("{folder}/{file_name}") catch io.Error { reason: :missing, .. } {
    return :silent
  }

  if not file.next_whole_line() { return :silent }
  began = formats.parse_listing_header(file.line(), name) catch e { fail file.error(e.message) }
  file.advance()
  if file.position == :cut_short { return :silent }
  if file.is_at_record() {
    @cursors.push(Cursor { node, began, file })
    @waiting.push(@cursors.size - 1, (a, b) => comes_first(@cursors[a], @cursors[b]))
  }

  @roster.nodes[node].listed = began
  :complete
}

fn comes_first(a: Cursor, b: Cursor) -> Bool {
  (a.file.name[..], a.node) < (b.file.name[..], b.node)
}

// The nodes, as they stand for the object that `next` returned last.
pub fn Merge.nodes(self) -> [Node] { @roster.nodes }

fn Merge.least_listed_name(self) -> [u8]? { @cursors[try @waiting.peek()].file.name }

fn Merge.least_name(self) -> [u8]? {
  if not @catalog.is_at_record() { return @least_listed_name() }
  if @least_listed_name() is some(listed) and listed < @catalog.name[..] {
    listed
  } else {
    @catalog.name
  }
}

// Returns the next object by name. Until it has returned none, the input may yet turn out to be
// bad.
pub fn Merge.next(edit self) -> Object? {
  name = copy try @least_name()
  entry: Entry? = if @catalog.is_at_record() and @catalog.name == name {
    @take_entry(name)
  } else {
    none
  }

  var sightings = List<Sighting>()
  while @least_listed_name() is some(listed) and listed == name { sightings.push(@take_sighting()) }

  Object { name, entry, sightings }
}

fn Merge.take_entry(edit self, name: [u8]) -> Entry {
  entry = formats.parse_entry(@catalog.line(), @roster) catch e { fail @catalog.error(e.message) }
  @advance_catalog()
  if @catalog.is_at_record() and @catalog.name == name {
    fail @catalog.error("the object {formats.quoted(name)} appears twice")
  }

  entry
}

fn Merge.take_sighting(edit self) -> Sighting {
  at = @waiting.peek() else panic("a listing is waiting")
  edit cursor = @cursors[at]
  sighting = formats.parse_sighting(cursor.file.line(), cursor.node, cursor.began) catch e {
    fail cursor.file.error(e.message)
  }

  cursor.file.advance()
  position = cursor.file.position
  if position == :cut_short {
    // The node may have more of this object too, so it's silent from here on.
    @roster.nodes[cursor.node].listed = none
    @answers[cursor.node] = :stopped_early
  }

  if position == :at_record {
    @waiting.replace_first(at, (a, b) => comes_first(@cursors[a], @cursors[b]))
  } else {
    @waiting.pop((a, b) => comes_first(@cursors[a], @cursors[b]))
  }

  sighting
}

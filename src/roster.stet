// The nodes file, which has each node's name and rack.
import io
import streams
import system
import ./cluster { Node, NodeId }
import ./lines { Malformed, bad_line, malformed, next_line, quoted }

const byte_order_mark = "\u{feff}"

// The nodes of the cluster, and the numbers that stand for their names and their racks' names.
pub type Roster {
  pub nodes: List<Node> = [],
  node_ids: Map<List<u8>, NodeId> = Map(),
  rack_ids: Map<List<u8>, Size> = Map(),
}
  // Racks can only differ by something that a reader of the nodes file can see.
  claim every rack, _ in @rack_ids { is_plain_to_see(rack) }

// It's printable ASCII, with no space at either end.
spec fn is_plain_to_see(name: [u8]) -> Bool {
  name.size > 0
    and name[0] != 0x20
    and name[name.size - 1] != 0x20
    and every byte in name { 0x20 <= byte <= 0x7e }
}

pub fn Roster.new() -> Roster { Roster {} }

pub fn Roster.find(self, name: [u8]) -> NodeId? { @node_ids.get(name) }

// A node's name is part of a file name, and of lists that commas and @ divide.
const name_bytes = ascii_set_where(c => {
  c is 'a'..='z' | 'A'..='Z' | '0'..='9' | '.' | '_' | ':' | '-'
})

// Adds a line of the nodes file.
pub fn Roster.add(edit self, line: [u8]) {
  [name, rack] = line.split('\t').list()
    else fail malformed("expected NODE and RACK, with a tab between and none in the rack's name")

  if name.is_empty() or name == "-" or not name.all(byte => name_bytes.has(byte)) {
    fail malformed("{quoted(name)} isn't a node's name, which has letters, digits and . _ : -")
  }

  // A stray space would make one rack look like two, and its objects look safer than they are.
  if rack.is_empty() or rack.trim() != rack {
    fail malformed("the rack {quoted(rack)} is blank, or has a space at one end")
  }

  if rack.first_where(byte => byte is not ' '..='~') is some(byte) {
    code = Int(byte).hex(2).upper_ascii()
    fail malformed("the rack {quoted(rack)} has the byte {code}, which isn't printable ASCII")
  }

  if @node_ids.has(name) { fail malformed("the node {quoted(name)} appears twice") }

  rack_count = @rack_ids.size
  @node_ids[name] = @nodes.size
  @nodes.push(Node { name: name.utf8_lossy(), rack: @rack_ids.get_or_insert(rack, rack_count) })
}

pub fn read_roster(path: Path) -> Roster {
  claim if succeeds {
    every node in result.nodes { node.listed is none }
  }

  var reader = io.reader(path), lines = streams.LineReader.new(system.no_limit)
  var roster = Roster.new()
  while next_line(edit lines, edit reader) {
    // A cut inside a rack's name would invent a rack.
    if not lines.line_with_ending().ends_with("\n") {
      fail bad_line(
        reader.name,
        lines.number,
        "the last line has no newline, so it may be cut short",
      )
    }

    var line = lines.line()
    if lines.number == 1 { line = line.strip_prefix(byte_order_mark) else line }
    if not line.is_empty() {
      roster.add(line) catch Malformed(e) { fail bad_line(reader.name, lines.number, e.message) }
    }
  }

  roster
}

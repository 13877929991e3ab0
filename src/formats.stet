// The lines of the catalog and the listings, which README.md describes.
import time
import ./cluster { Entry, Home, NodeId, Sighting }
import ./lines { malformed, quoted }
import ./roster { Roster }

fn parse_time(field: [u8]) -> Moment {
  time.parse(field) else fail malformed("{quoted(field)} isn't a time like 2027-01-07T09:30:00Z")
}

// Reads a WRITTEN or an @TIME of the catalog.
fn parse_placed(field: [u8], window_end: Moment) -> Moment {
  placed = parse_time(field)
  if placed > window_end {
    fail malformed("{quoted(field)} is more than --window after the dump began")
  }

  placed
}

fn parse_number(field: [u8], what: Str) -> u64 {
  field.to_u64() else fail malformed("{quoted(field)} isn't a valid {what}")
}

// Returns when the dump began.
pub fn parse_catalog_header(line: [u8]) -> Moment {
  ["catalog", began] = line.split('\t').list()
    else fail malformed("expected \"catalog\" and the time when the dump began, with a tab between")

  parse_time(began)
}

// Returns when the listing began.
pub fn parse_listing_header(line: [u8], node: Str) -> Moment {
  ["listing", name, began] = line.split('\t').list()
    else fail malformed("expected \"listing\", NODE and the time when it began, with tabs between")

  if name != node.bytes {
    fail malformed("this is a listing of {quoted(name)}, and not of {node}")
  }

  parse_time(began)
}

// Returns the count on a file's last line, or none for any other line. The line of an object
// that's named "end" has more fields.
pub fn parse_end(line: [u8]) -> u64? { (try line.strip_prefix("end\t")).to_u64() }

// Returns the name at the start of a catalog's line or a listing's.
pub fn object_name(line: [u8]) -> [u8] { line.cut('\t').0 }

pub fn parse_entry(line: [u8], roster: Roster, window_end: Moment) -> Entry {
  claim if succeeds {
    every homes in result.fragments {
      every home in homes { home.placed <= window_end }
    }
  }

  // A node has one copy of a fragment, however often it's named.
  claim if succeeds {
    every homes in result.fragments { homes.all_distinct(home => home.node) }
  }

  fields = line.split('\t').list()
  if fields.size < 5 or fields[0].is_empty() {
    fail malformed("expected OBJECT, GENERATION, NEEDED, WRITTEN and fragments, with tabs between")
  }

  generation = parse_number(fields[1], "generation")
  needed = parse_number(fields[2], "number of fragments")
  written = parse_placed(fields[3], window_end)
  fragments = fields[4..].map(field => parse_homes(field, written, roster, window_end))
  if not 1 <= needed <= fragments.size {
    fail malformed("NEEDED is {needed}, but has to be from 1 to {fragments.size}")
  }

  Entry { generation, needed: Int(needed), fragments }
}

// Reads a field such as "n1", "n1,n7@2027-01-07T09:30:00Z" or "-".
fn parse_homes(field: [u8], written: Moment, roster: Roster, window_end: Moment) -> List<Home> {
  claim if succeeds and written <= window_end {
    every home in result { home.placed <= window_end }
  }

  claim if succeeds { result.all_distinct(home => home.node) }

  if field == "-" { return [] }

  var homes = List<Home>()
  for mention in field.split(',') {
    (name, time_field) = mention.cut('@')
    node = roster.find(name) else fail malformed("the node {quoted(name)} isn't in the nodes file")
    placed = if time_field is some(text) { parse_placed(text, window_end) } else { written }
    add_home(edit homes, Home { node, placed })
  }

  homes
}

// A node that's named again is the same copy, which keeps its position and takes the later time.
fn add_home(edit homes: List<Home>, home: Home) {
  match homes.find_where(earlier => earlier.node == home.node) {
    some(at) => homes[at].placed = max(homes[at].placed, home.placed)
    none => homes.push(home)
  }
}

pub fn parse_sighting(line: [u8], node: NodeId, listing_began: Moment) -> Sighting {
  fields = line.split('\t').list()
  if fields.size != 4 or fields[0].is_empty() {
    fail malformed("expected OBJECT, GENERATION, INDEX and WRITTEN, with tabs between")
  }

  Sighting {
    node,
    generation: parse_number(fields[1], "generation"),
    index: parse_number(fields[2], "index"),
    written: parse_time(fields[3]),
    listing_began,
  }
}

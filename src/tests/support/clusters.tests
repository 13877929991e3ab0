// A shorthand for the clusters that tests write out by hand. Fields have spaces between them, T
// stands for the day of the dump, and OLD and OLDER for times long before. The dump begins at
// T09:00:00Z, and a node's rack is the first letter of its name.
import server/scenarios { write_file }
import ./inputs { Dump, NodeInput, write_input }

pub fn write_cluster(entries: [Str], nodes: [NodeInput]) {
  write_input(dump("T09:00:00Z", entries), nodes)
}

// Writes any one file in the same shorthand.
pub fn write_fields(path: Str, text: Str) { write_file(path, spelled_out(text)) }

pub fn listed(name: Str, began: Str, records: [Str]) -> NodeInput {
  node(name, dump(began, records))
}

// A node whose listing has no end line.
pub fn cut_short(name: Str, began: Str, records: [Str]) -> NodeInput {
  node(name, Dump { ..dump(began, records), has_end_line: false })
}

// A node that has no listing.
pub fn silent(name: Str) -> NodeInput { node(name, none) }

// A node that was listed as the dump began, and has only old fragments of generation 1. In
// "a1 x0 y2", node a1 has x's fragment 0 and y's fragment 2.
pub fn holder(description: Str) -> NodeInput {
  words = description.words().list()
  records = words[1..].map(word => "{word[..1]} 1 {word[1..]} OLD")
  listed(words[0], "T09:00:00Z", records.map(record => record[..]))
}

fn node(name: Str, listing: Dump?) -> NodeInput {
  NodeInput { name, rack: "rack-{name[..1]}", listing }
}

fn dump(began: Str, records: [Str]) -> Dump {
  Dump { began: spelled_out(began), records: records.map(record => spelled_out(record)) }
}

fn spelled_out(text: Str) -> Text {
  fields = text.split(' ').map(field => {
    if field.starts_with("T") { "2027-01-07{field}" } else { field.replace("@T", "@2027-01-07T") }
  })

  fields.join("\t").replace("OLDER", "2026-12-31T00:00:00Z").replace("OLD", "2027-01-01T00:00:00Z")
}

// Writes a cluster's input files on the simulated machine: nodes, catalog and in/NODE.list.
import server/scenarios { write_file }

// The catalog or a listing. Its records have tabs between their fields, and no line endings.
pub data Dump { began: Text, records: List<Text>, has_end_line: Bool = true }

pub data NodeInput { name: Text, rack: Text, listing: Dump? }

fn Dump.text(self, title: Str) -> Text {
  end_line = if @has_end_line { "end\t{@records.size}\n" } else { "" }
  "{title}\t{@began}\n" + @records.map(record => "{record}\n").join("") + end_line
}

pub fn write_input(catalog: Dump, nodes: [NodeInput]) {
  write_file("catalog", catalog.text("catalog"))
  write_file("nodes", nodes.map(node => "{node.name}\t{node.rack}\n").join(""))
  for node in nodes {
    listing = node.listing else continue
    write_file("in/{node.name}.list", listing.text("listing\t{node.name}"))
  }
}

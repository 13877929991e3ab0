// Puts the objects' plans in the queue's order.
//
// They're made in the catalog's order, but a limit on a node's steps is applied from the top of the
// queue down. There may be too many to hold in memory, so they're sorted as the queue's lines are.
import bytes { Bytes }
import io
import ./frames { FrameReader, put_frame }
import ./rank_sorter { RankSorter }
import ./steps { Endangered, NewCopy }

pub data Planned { object: Endangered, copies: List<NewCopy> }

// These bytes only go in a scratch file, so no later run reads them.
Planned is Bytes

pub unique type SortedPlans { sorter: RankSorter, scratch_folder: Path }

pub fn SortedPlans.new(scratch_folder: Path, max_held_bytes: Size = 4 << 20) -> SortedPlans {
  SortedPlans { sorter: RankSorter(scratch_folder, max_held_bytes), scratch_folder }
}

pub fn SortedPlans.add(edit self, planned: Planned) {
  var framed = List<u8>()
  put_frame(edit framed, bytes.encode(planned))
  @sorter.add(planned.object.rank, framed)
}

// Passes each plan to `visit`, by rank, and within a rank in the order that they were added.
pub fn SortedPlans.each(self, visit: fn(Planned) fails io.Error) {
  var reader = FrameReader()
  @sorter.write_to(piece => reader.read(piece, encoded => {
    visit(bytes.try_decode<Planned>(encoded) else fail io.error(@scratch_folder, :changed))
  }))

  if reader.has_partial_record() { fail io.error(@scratch_folder, :changed) }
}

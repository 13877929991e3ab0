// Puts the objects' plans in the queue's order.
//
// They're made in the catalog's order, but a limit on a node's steps is applied from the top of the
// queue down. There may be too many to hold in memory, so they're sorted as the queue's lines are.
import bytes { Bytes }
import io
import ./rank_sorter { RankSorter }
import ./steps { Endangered, NewCopy }

pub data Planned { object: Endangered, copies: List<NewCopy> }

// These bytes only go in a scratch file, so no later run reads them.
Planned is Bytes

// Each plan's bytes come after their size, which takes this many.
const size_bytes = 8

pub unique type SortedPlans { sorter: RankSorter, scratch_folder: Path }

pub fn SortedPlans.new(scratch_folder: Path, max_held_bytes: Size = 4 << 20) -> SortedPlans {
  SortedPlans { sorter: RankSorter(scratch_folder, max_held_bytes), scratch_folder }
}

pub fn SortedPlans.add(edit self, planned: Planned) {
  encoded = bytes.encode(planned)
  @sorter.add(planned.object.rank, concat([u64(encoded.size).le_bytes(), encoded]))
}

// Passes each plan to `visit`, by rank, and within a rank in the order that they were added.
pub fn SortedPlans.each(self, visit: fn(Planned) fails io.Error) {
  var unread = List<u8>()
  @sorter.write_to(piece => {
    // A piece can end in the middle of a plan.
    unread.extend(piece)
    var at = 0
    while whole_plan_at(at, unread) is some(encoded) {
      visit(bytes.try_decode<Planned>(encoded) else fail io.error(@scratch_folder, :changed))
      at += size_bytes + encoded.size
    }

    unread.remove_range(0, at)
  })

  if not unread.is_empty() { fail io.error(@scratch_folder, :changed) }
}

fn whole_plan_at(at: Size, unread: [u8]) -> [u8]? {
  start = at + size_bytes
  unread.slice(start, start + try Size.of(try unread.le64(at)))
}

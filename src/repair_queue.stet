// Sorts the queue's lines by rank, and keeps their order within a rank.
//
// One silent rack can put most of the catalog in the queue, so it may not fit in memory. But there
// are few ranks, so each has a bucket, and the buckets are emptied into a scratch file as they
// fill.
import file_changes
import io
import ./repairs { Rank }

data Extent { at: Size, size: Size }
data Bucket { spilled: List<Extent> = [], held: List<u8> = [] }

pub unique type RepairQueue {
  scratch: io.File,
  max_held_bytes: Size,
  held_bytes: Size = 0,
  buckets: Map<Rank, Bucket> = Map(),
}

pub fn RepairQueue.new(scratch_folder: Path, max_held_bytes: Size = 16 << 20) -> RepairQueue {
  RepairQueue { scratch: file_changes.create_unnamed(scratch_folder), max_held_bytes }
}

pub fn RepairQueue.add(edit self, rank: Rank, line: [u8]) {
  @buckets.get_or_insert(rank, Bucket {}).held.extend(line)
  @held_bytes += line.size
  if @held_bytes > @max_held_bytes { @spill() }
}

fn RepairQueue.spill(edit self) {
  for _, edit bucket in @buckets {
    if bucket.held.is_empty() { continue }
    bucket.spilled.push(Extent { at: @scratch.size(), size: bucket.held.size })
    @scratch.add(replace(edit bucket.held, []))
  }

  @held_bytes = 0
}

// Passes all of the lines to `write`, the most endangered first.
pub fn RepairQueue.write_to(self, write: fn([u8]) fails io.Error) {
  for rank in @buckets.keys().sorted() {
    bucket = @buckets[rank]
    for extent in bucket.spilled { @scratch.read_with(extent.at, extent.size, write) }
    write(bucket.held)
  }
}

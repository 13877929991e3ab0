// Sorts the queue's lines by rank, and keeps their order within a rank.
//
// One silent rack can put most of the catalog in the queue, so it may not fit in memory. But there
// are few ranks, so each has a bucket, and the buckets are emptied into a scratch file as they
// fill.
import file_changes
import io
import ./repairs { Rank }

data Extent { at: Size, size: Size }
data Bucket { spilled: List<Extent> = [], held: List<u8> = [] }

pub spec data Queued { rank: Rank, line: List<u8> }

pub unique type RepairQueue {
  scratch: io.File,
  scratch_size: Size = 0,
  max_held_bytes: Size,
  held_bytes: Size = 0,
  buckets: Map<Rank, Bucket> = Map(),
  // Every line that has been added, and all that has been written to the scratch file.
  pub readonly added: ProofOnly<List<Queued>> = proof_only([]),
  scratch_bytes: ProofOnly<List<u8>> = proof_only([]),
}
  // A bucket has the lines of its own rank, each once and in the order that they were added.
  claim @scratch_size == @scratch_bytes.size
  claim every item in @added { @buckets.has(item.rank) }
  claim every rank, bucket in @buckets { has_bytes(bucket, @scratch_bytes, lines_of(@added, rank)) }

spec fn lines_of(added: [Queued], rank: Rank) -> [u8] {
  added.filter(item => item.rank == rank).flat_map(item => item.line)
}

spec fn bytes_at(extent: Extent, scratch: [u8]) -> [u8] {
  end = extent.at + extent.size
  if end <= scratch.size { scratch[extent.at..end] } else { [] }
}

spec fn has_bytes(bucket: Bucket, scratch: [u8], bytes: [u8]) -> Bool {
  (every extent in bucket.spilled { extent.at + extent.size <= scratch.size })
    and bucket.spilled.flat_map(extent => bytes_at(extent, scratch)) + bucket.held == bytes
}

// Adding to the scratch file leaves every bucket's lines as they were.
proof fn growth_keeps_bytes(bucket: Bucket, scratch: [u8], more: [u8], bytes: [u8]) {
  require has_bytes(bucket, scratch, bytes)
  claim has_bytes(bucket, scratch + more, bytes)
}

pub fn RepairQueue.new(scratch_folder: Path, max_held_bytes: Size = 16 << 20) -> RepairQueue {
  claim if succeeds { result.added == [] }

  RepairQueue { scratch: file_changes.create_unnamed(scratch_folder), max_held_bytes }
}

pub fn RepairQueue.add(edit self, rank: Rank, line: [u8]) {
  claim @added == old @added + [Queued { rank, line }]

  @buckets.get_or_insert(rank, Bucket {}).held.extend(line)
  @added = proof_only(@added + [Queued { rank, line }])
  @held_bytes += line.size
  if @held_bytes > @max_held_bytes { @spill() }
}

fn RepairQueue.spill(edit self) {
  claim @added == old @added

  for rank in @buckets.keys() { @spill_bucket(rank) }
  @held_bytes = 0
}

fn RepairQueue.spill_bucket(edit self, rank: Rank) {
  claim @added == old @added

  // `scratch_bytes` follows what's really written.
  claim before io.File.write_at(_, at, _) { at == old @scratch_bytes.size }
  claim if succeeds and @scratch_bytes != old @scratch_bytes {
    any io.File.write_at(_, _, bytes) returned _ { @scratch_bytes == old @scratch_bytes + bytes }
  }

  edit bucket = @buckets[rank]
  if bucket.held.is_empty() { return }
  @scratch.write_at(@scratch_size, bucket.held)
  spec more = bucket.held
  prove every other, each in old @buckets {
    has_bytes(each, @scratch_bytes + more, lines_of(@added, other))
  } by {
    growth_keeps_bytes(each, @scratch_bytes, more, lines_of(@added, other))
  }

  bucket.spilled.push(Extent { at: @scratch_size, size: bucket.held.size })
  @scratch_size += bucket.held.size
  @scratch_bytes = proof_only(@scratch_bytes + bucket.held)
  bucket.held = []
}

// Passes all of the lines to `write`, the most endangered first.
pub fn RepairQueue.write_to(self, write: fn([u8]) fails io.Error) {
  // No rank is written twice, or after one that survives more failures.
  claim before RepairQueue.write_bucket(_, rank, _) {
    every RepairQueue.write_bucket(_, earlier, _) returned _ {
      (earlier.survives, earlier.at_best, earlier.spare) < (rank.survives, rank.at_best, rank.spare)
    }
  }

  // None is left out.
  claim if succeeds {
    every item in @added { RepairQueue.write_bucket(rank: item.rank) returned _ }
  }

  for rank in @buckets.keys().sorted() { @write_bucket(rank, write) }
}

fn RepairQueue.write_bucket(self, rank: Rank, write: fn([u8]) fails io.Error) {
  bucket = @buckets[rank]
  for extent in bucket.spilled { @scratch.read_with(extent.at, extent.size, write) }
  write(bucket.held)
}

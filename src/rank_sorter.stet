// Sorts records by their objects' ranks, and keeps their order within a rank. A record is any
// bytes: a line of repairs.tsv or plan.tsv, or an object's encoded plan.
//
// One silent rack can put most of the catalog in the queue, so the records may not fit in memory.
// But there are few ranks, so each has a bucket, and the buckets are emptied into a scratch file as
// they fill.
import file_changes
import io
import ./repairs { Rank }

data Extent { at: Size, size: Size }
data Bucket { spilled: List<Extent> = [], held: List<u8> = [] }

pub spec data Ranked { rank: Rank, record: List<u8> }

pub unique type RankSorter {
  scratch: io.File,
  scratch_size: Size = 0,
  max_held_bytes: Size,
  held_bytes: Size = 0,
  buckets: Map<Rank, Bucket> = Map(),
  // Every record that has been added, and all that has been written to the scratch file.
  pub readonly added: ProofOnly<List<Ranked>> = proof_only([]),
  scratch_bytes: ProofOnly<List<u8>> = proof_only([]),
}
  // A bucket has the records of its own rank, each once and in the order that they were added.
  claim @scratch_size == @scratch_bytes.size
  claim every item in @added { @buckets.has(item.rank) }
  claim every rank, bucket in @buckets {
    has_bytes(bucket, @scratch_bytes, records_of(@added, rank))
  }

spec fn records_of(added: [Ranked], rank: Rank) -> [u8] {
  added.filter(item => item.rank == rank).flat_map(item => item.record)
}

spec fn bytes_at(extent: Extent, scratch: [u8]) -> [u8] {
  end = extent.at + extent.size
  if end <= scratch.size { scratch[extent.at..end] } else { [] }
}

spec fn has_bytes(bucket: Bucket, scratch: [u8], bytes: [u8]) -> Bool {
  (every extent in bucket.spilled { extent.at + extent.size <= scratch.size })
    and bucket.spilled.flat_map(extent => bytes_at(extent, scratch)) + bucket.held == bytes
}

// Adding to the scratch file leaves every bucket's records as they were.
proof fn growth_keeps_bytes(bucket: Bucket, scratch: [u8], more: [u8], bytes: [u8]) {
  require has_bytes(bucket, scratch, bytes)
  claim has_bytes(bucket, scratch + more, bytes)
}

pub fn RankSorter.new(scratch_folder: Path, max_held_bytes: Size = 16 << 20) -> RankSorter {
  claim if succeeds { result.added == [] }

  RankSorter { scratch: file_changes.create_unnamed(scratch_folder), max_held_bytes }
}

pub fn RankSorter.add(edit self, rank: Rank, record: [u8]) {
  claim @added == old @added + [Ranked { rank, record }]

  @buckets.get_or_insert(rank, Bucket {}).held.extend(record)
  @added = proof_only(@added + [Ranked { rank, record }])
  @held_bytes += record.size
  if @held_bytes > @max_held_bytes { @spill() }
}

fn RankSorter.spill(edit self) {
  claim @added == old @added

  for rank in @buckets.keys() { @spill_bucket(rank) }
  @held_bytes = 0
}

fn RankSorter.spill_bucket(edit self, rank: Rank) {
  claim @added == old @added

  // `scratch_bytes` follows what's really written.
  claim before io.File.write_at(_, at, _) { at == old @scratch_bytes.size }
  claim if succeeds and @scratch_bytes != old @scratch_bytes {
    any io.File.write_at(_, _, bytes) returned _ { @scratch_bytes == old @scratch_bytes + bytes }
  }

  edit bucket = @buckets[rank]
  if bucket.held.is_empty() { return }
  @scratch.write_at(@scratch_size, bucket.held)
  spec more = bucket.held
  prove every other, each in old @buckets {
    has_bytes(each, @scratch_bytes + more, records_of(@added, other))
  } by {
    growth_keeps_bytes(each, @scratch_bytes, more, records_of(@added, other))
  }

  bucket.spilled.push(Extent { at: @scratch_size, size: bucket.held.size })
  @scratch_size += bucket.held.size
  @scratch_bytes = proof_only(@scratch_bytes + bucket.held)
  bucket.held = []
}

// Passes all of the records to `write`, the most endangered first.
pub fn RankSorter.write_to(self, write: fn([u8]) fails io.Error) {
  // No rank is written twice, or after one that survives more failures.
  claim before RankSorter.write_bucket(_, rank, _) {
    every RankSorter.write_bucket(_, earlier, _) returned _ {
      (earlier.survives, earlier.at_best, earlier.spare) < (rank.survives, rank.at_best, rank.spare)
    }
  }

  // None is left out.
  claim if succeeds {
    every item in @added { RankSorter.write_bucket(rank: item.rank) returned _ }
  }

  for rank in @buckets.keys().sorted() { @write_bucket(rank, write) }
}

fn RankSorter.write_bucket(self, rank: Rank, write: fn([u8]) fails io.Error) {
  bucket = @buckets[rank]
  for extent in bucket.spilled { @scratch.read_with(extent.at, extent.size, write) }
  write(bucket.held)
}

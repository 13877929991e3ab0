// Keeps the queued objects in a scratch file until they can be planned.
//
// A destination has to be fully listed, and that's only known once its listing has been read to the
// end. So no object can be planned during the merge, and there may be too many to hold in memory.
import bytes
import file_changes
import io
import ./steps { Endangered }

// Each object's bytes come after their size, which takes this many.
const size_bytes = 8

pub unique type Backlog {
  scratch: io.File,
  max_held_bytes: Size,
  held: List<u8> = [],
  count: Size = 0,
}

pub fn Backlog.new(scratch_folder: Path, max_held_bytes: Size = 1 << 16) -> Backlog {
  Backlog { scratch: file_changes.create_unnamed(scratch_folder), max_held_bytes }
}

pub fn Backlog.add(edit self, object: Endangered) {
  encoded = bytes.encode(object)
  @held.put_le64(u64(encoded.size))
  @held.extend(encoded)
  @count += 1
  if @held.size > @max_held_bytes { @spill() }
}

fn Backlog.spill(edit self) {
  @scratch.add(@held)
  @held.clear()
}

// Passes each object to `visit`, in the order that they were added.
pub fn Backlog.each(edit self, visit: fn(Endangered) fails io.Error) {
  @spill()
  var reader = @scratch.reader()
  for _ in 0..@count {
    visit(read_object(edit reader) else fail @scratch.error(:changed))
  }
}

fn read_object(edit reader: io.Reader) -> Endangered? {
  _ = reader.fill(size_bytes)
  end = size_bytes + try Size.of(try reader.buffered().le64(0))
  _ = reader.fill(end)
  object = try bytes.try_decode<Endangered>(try reader.buffered().slice(size_bytes, end))
  reader.skip(end)
  object
}

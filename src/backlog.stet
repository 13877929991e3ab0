// Keeps the queued objects in a scratch file until they can be planned.
//
// A destination has to be fully listed, and that's only known once its listing has been read to the
// end. So no object can be planned during the merge, and there may be too many to hold in memory.
import bytes
import file_changes
import io
import ./frames { FrameReader, put_frame }
import ./steps { Endangered }

pub unique type Backlog {
  scratch: io.File,
  max_held_bytes: Size,
  held: List<u8> = [],
  count: Size = 0,
}

pub fn Backlog.new(scratch_folder: Path, max_held_bytes: Size = 1 << 16) -> Backlog {
  Backlog { scratch: file_changes.create_unnamed(scratch_folder), max_held_bytes }
}

pub fn Backlog.add(edit self, object: Endangered) {
  put_frame(edit @held, bytes.encode(object))
  @count += 1
  if @held.size > @max_held_bytes { @spill() }
}

fn Backlog.spill(edit self) {
  @scratch.add(@held)
  @held.clear()
}

// Passes each object to `visit`, in the order that they were added.
pub fn Backlog.each(edit self, visit: fn(Endangered) fails io.Error) {
  @spill()
  var reader = FrameReader(), visited = 0
  @scratch.read_with(piece => reader.read(piece, encoded => {
    visit(bytes.try_decode<Endangered>(encoded) else fail @scratch.error(:changed))
    visited += 1
  }))

  if visited != @count { fail @scratch.error(:changed) }
}

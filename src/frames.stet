// How records of any length are kept in a scratch file: each comes after its size.
import io

const size_bytes = 8

pub fn put_frame(edit out: List<u8>, record: [u8]) {
  out.reserve(size_bytes + record.size)
  out.put_le64(u64(record.size))
  out.extend(record)
}

// Takes such a file's bytes in pieces, which can end in the middle of a record.
pub type FrameReader { unread: List<u8> = [] }

pub fn FrameReader.new() -> FrameReader { FrameReader {} }

// Passes each record that this piece completes to `visit`.
pub fn FrameReader.read(edit self, piece: [u8], visit: fn([u8]) fails io.Error) {
  @unread.extend(piece)
  var at = 0
  while whole_record_at(at, @unread) is some(record) {
    visit(record)
    at += size_bytes + record.size
  }

  @unread.remove_range(0, at)
}

pub fn FrameReader.has_partial_record(self) -> Bool { not @unread.is_empty() }

fn whole_record_at(at: Size, unread: [u8]) -> [u8]? {
  start = at + size_bytes
  unread.slice(start, start + try Size.of(try unread.le64(at)))
}

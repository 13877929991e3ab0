// Reads a catalog or a listing a line at a time: a header, records in order of their objects'
// names, and a last line that counts the records. A file without that line was cut short.
import io
import streams
import system
import ./formats
import ./lines { BadInput, bad_line, next_line, quoted }

pub type Position = at_record | finished | cut_short

pub data Record { name: List<u8>, line: List<u8> }

pub unique type RecordFile {
  reader: io.Reader,
  lines: streams.LineReader,
  record_count: Size = 0,
  // The object of the current record.
  pub readonly name: List<u8> = [],
  // It's none at the header, and after a failure.
  pub readonly position: Position? = none,
  // The records before the current one.
  pub readonly passed: ProofOnly<List<Record>> = proof_only([]),
}
  claim if @is_at_record() { @name == formats.object_name(@lines.line()) }
  claim @record_count == @passed.size + if @is_at_record() { 1 } else { 0 }

pub fn RecordFile.is_at_record(self) -> Bool { @position == :at_record }

// The records that have been read, including the current one.
pub spec fn RecordFile.records(self) -> [Record] {
  if @is_at_record() { @passed + [Record { name: @name, line: @line() }] } else { @passed }
}

pub fn RecordFile.open(path: Path) -> RecordFile {
  claim if succeeds { result.position is none and result.passed == [] }

  RecordFile { reader: io.reader(path), lines: streams.LineReader.new(system.no_limit) }
}

pub fn RecordFile.line(self) -> [u8] { @lines.line() }

// Blames the current line.
pub fn RecordFile.error(self, message: Str) -> BadInput {
  bad_line(@reader.name, max(@lines.number, 1), message)
}

fn RecordFile.next_line(edit self) -> Bool {
  claim @passed == (old self).records() and @position is none and @name == old @name

  @passed = proof_only(@records())
  @position = none
  next_line(edit @lines, edit @reader)
}

// Moves to the next line. One without a line ending doesn't count, since its writer may have
// stopped in the middle of a number.
pub fn RecordFile.next_whole_line(edit self) -> Bool {
  claim @passed == (old self).records() and @position is none and @name == old @name

  @next_line() and @lines.line_with_ending().ends_with("\n")
}

// Moves to the next record, and sets `position`. Call it once the header has been read, and until
// it finds none.
pub fn RecordFile.advance(edit self) {
  claim @passed == (old self).records()
  claim if succeeds { @position is not none }

  // Names never go down, so once a file is past an object, it has no more records of it.
  claim @name >= old @name

  // A file is only finished by an end line that counts all of its records.
  claim if @position == :finished {
    any formats.parse_end(_) returned some(count) { count == @passed.size }
  }

  if not @next_whole_line() {
    @position = :cut_short
    return
  }

  if formats.parse_end(@lines.line()) is some(count) {
    if count != @record_count {
      fail @error("the end line counts {count}, but there are {@record_count} records")
    }

    if @next_line() { fail @error("there's more after the end line") }
    @position = :finished
    return
  }

  name = formats.object_name(@lines.line())
  if name < @name[..] {
    fail @error("{quoted(name)} should be sorted before {quoted(@name)}")
  }

  @name.clear()
  @name.extend(name)
  @record_count += 1
  @position = :at_record
}

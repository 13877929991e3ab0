// Reads a catalog or a listing a line at a time: a header, records in order of their objects'
// names, and a last line that counts the records. A file without that line was cut short.
import io
import streams
import system
import ./formats

// Input that can't be trusted. The message says where it is.
pub data BadInput { message: Text }

pub fn bad_line(file: Str, line_number: Int, message: Str) -> BadInput {
  BadInput { message: "{file}:{line_number}: {message}" }
}

pub type Position = at_record | finished | cut_short

pub unique type RecordFile {
  reader: io.Reader,
  lines: streams.LineReader,
  record_count: Size = 0,
  // The object of the current record.
  pub readonly name: List<u8> = [],
}

pub fn RecordFile.open(path: Path) -> RecordFile {
  RecordFile { reader: io.reader(path), lines: streams.LineReader.new(system.no_limit) }
}

pub fn RecordFile.line(self) -> [u8] { @lines.line() }

// Blames the current line.
pub fn RecordFile.error(self, message: Str) -> BadInput {
  bad_line(@reader.name, max(@lines.number, 1), message)
}

fn RecordFile.next_line(edit self) -> Bool {
  @lines.next(() => @reader.next()) catch streams.LineTooLong(_) { panic("lines have no limit") }
}

// Moves to the next line. One without a line ending doesn't count, since its writer may have
// stopped in the middle of a number.
pub fn RecordFile.next_whole_line(edit self) -> Bool {
  @next_line() and @lines.line_with_ending().ends_with("\n")
}

// Moves to the next record. Call it once the header has been read, and until it finds none.
pub fn RecordFile.advance(edit self) -> Position {
  if not @next_whole_line() { return :cut_short }

  if formats.parse_end(@lines.line()) is some(count) {
    if count != @record_count {
      fail @error("the end line counts {count}, but there are {@record_count} records")
    }

    if @next_line() { fail @error("there's more after the end line") }
    return :finished
  }

  name = formats.object_name(@lines.line())
  if name < @name[..] {
    fail @error("{formats.quoted(name)} should be sorted before {formats.quoted(@name)}")
  }

  @name.clear()
  @name.extend(name)
  @record_count += 1
  :at_record
}

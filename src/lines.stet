// What the readers of the input files share: reading a line, and saying what's wrong with it.
import io
import streams

// Input that can't be trusted. The message says where it is.
pub data BadInput { message: Text }

pub fn bad_line(file: Str, line_number: Int, message: Str) -> BadInput {
  BadInput { message: "{file}:{line_number}: {message}" }
}

// What's wrong with a line. The caller knows where the line is, and makes a BadInput of this.
pub data Malformed { message: Text }

pub fn malformed(message: Str) -> Malformed { Malformed { message } }

pub fn quoted(field: [u8]) -> Text { "\"{field.utf8_lossy()}\"" }

// Returns false at the end of the file.
pub fn next_line(edit lines: streams.LineReader, edit reader: io.Reader) -> Bool {
  lines.next(() => reader.next()) catch streams.LineTooLong(_) { panic("lines have no limit") }
}

// Reads review records from CSV a piece at a time, so that the input is never all in memory.
import ./intake { Intake, Row }
import ./names { Hasher, key_bytes }
import ./rows { Columns }
import ./sheet { BadInput }

pub data NotUtf8 {}

// A piece is small enough to stay in the cache while it's read.
pub const piece_bytes = 1 << 17

// `fill` fills the slice that it's given unless the input ends first, and returns the count. If
// `columns` is none, the input starts with its header. Otherwise it starts at some later row, and
// a failure's line counts from there.
pub fn read<E>(
  hasher: Hasher,
  columns: Columns?,
  piece_size: Size,
  fill: fn(edit [u8]) -> Size fails E,
) -> (Intake, Columns) {
  require piece_size > 0

  var reader = Reader { intake: Intake.new(hasher), columns }, problem: BadInput? = none
  var buffer = List.filled(piece_size + key_bytes, u8(0)), size: Size = 0
  loop {
    room = buffer.size - key_bytes
    size += fill(edit buffer[size..room])
    is_last = size < room
    end = if is_last { size } else { reader.end_of_rows(buffer[..size]) }
    if end == 0 and not is_last {
      buffer.grow_by(room, 0)
      continue
    }

    // Input that isn't UTF-8 is refused as that, wherever its first bad row is.
    text = buffer[..end].utf8() else fail NotUtf8 {}
    if problem is none {
      reader.add(text, buffer) catch BadInput(e) { problem = e }
    }

    if is_last { break }
    buffer.copy_items(end, 0, size - end)
    size -= end
  }

  if problem is some(e) { fail e }
  (take reader.intake, reader.columns else panic("the header has been read"))
}

type Reader {
  intake: Intake,
  columns: Columns?,
  lines_before: Size = 0,

  // Scratch space for one piece.
  starts: List<u32> = [],
  cells: List<u8> = [],
  rows: List<Row> = [],
}

// Returns where the last whole row ends, or 0 if there's none. A line ends a row if an even number
// of quotes come before it.
fn Reader.end_of_rows(self, text: [u8]) -> Size {
  var end = text.size, quotes = if text.has('"') { count_of('"', text) } else { 0 }
  loop {
    line_end = text[..end].find_last('\n') else return 0
    quotes -= count_of('"', text[line_end..end])
    end = line_end
    if quotes % 2 == 0 { break }
  }

  is_before_header = @columns is none
    and (text[..end].strip_prefix("\u{feff}") else text[..end]).all(byte => byte is '\r' | '\n')
  if is_before_header { 0 } else { end + 1 }
}

simd fn count_of(wanted: u8, text: [u8]) -> Size { text.count(byte => byte == wanted) }

// `text` has whole rows, and `padded` is the same with `key_bytes` or more after it.
fn Reader.add(edit self, text: Str, padded: [u8]) {
  if @columns is some(columns) and rows.read_quickly(text, columns, edit @starts, edit @rows) {
    @intake.add(padded, @rows)
    @lines_before += @rows.size
    return
  }

  @cells.clear()
  @rows.clear()
  header = @columns.map(known => known.header()) else ""
  @columns = rows.read_any(header + text, edit @cells, edit @rows) catch e {
    fail BadInput { ..e, line: @lines_before + e.line - Int(not header.is_empty()) }
  }

  @cells.grow_by(key_bytes, 0)
  @intake.add(@cells, @rows)
  @lines_before += count_of('\n', text)
}

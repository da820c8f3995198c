// Reads the reviews in a piece of CSV. `read_quickly` takes most pieces of a typical export, and
// leaves the rest, and the wording of every problem, to `read_any`.
import masks
import time
import cpu/simd512
import ./intake { Row, Span }
import ./places
import ./records { Stars, UnixTime }
import ./sheet { Sheet }

// Where each of the columns that we read is in a row, and how many there are in all.
pub data Columns { reviewer: Size, product: Size, time: Size, rating: Size, count: Size }

// `text` starts with a header. This adds the names to `cells`, and the rows' spans refer to that.
pub fn read_any(text: Str, edit cells: List<u8>, edit rows: List<Row>) -> Columns {
  var sheet = Sheet.new(text)
  columns = find_columns(sheet)
  while sheet.next_row() {
    reviewer = add_name(edit cells, sheet.name(columns.reviewer))
    product = add_name(edit cells, sheet.name(columns.product))
    seconds = parse_time(sheet.cell(columns.time)) else fail sheet.bad_row(time_rule)
    stars = parse_stars(sheet.cell(columns.rating)) else fail sheet.bad_row(rating_rule)
    rows.push(Row { reviewer, product, stamp: records.stamp(seconds, stars) })
  }

  columns
}

const time_rule = "the time must be like 2026-11-11T08:30:00Z, 2026-11-11 or 1794385800"
const rating_rule = "the rating must be a whole number from 1 to 5"

fn find_columns(sheet: Sheet) -> Columns {
  Columns {
    reviewer: sheet.column("reviewer"),
    product: sheet.column("product"),
    time: sheet.column("time"),
    rating: sheet.column("rating"),
    count: sheet.column_count(),
  }
}

// A line that names just these columns, to put before a later piece of the input.
pub fn Columns.header(self) -> Text {
  var names = List.filled(@count, "")
  (names[@reviewer], names[@product]) = ("reviewer", "product")
  (names[@time], names[@rating]) = ("time", "rating")
  names.join(",") + "\n"
}

fn add_name(edit cells: List<u8>, name: Str) -> Span {
  cells.extend(name)
  Span { start: cells.size - name.size, size: name.size }
}

// Any other number is more likely a date without dashes, a spreadsheet's day or milliseconds.
type PlainSeconds = Int where 100_000_000 <= it <= 9_999_999_999

// A plain number is that many seconds if it's in the range, and otherwise it's no time at all.
spec fn reads_numbers_rightly(cell: [u8], read_as: UnixTime?) -> Bool {
  number = parsed_int(cell) else return true
  if 100_000_000 <= number <= 9_999_999_999 { read_as == number } else { read_as is none }
}

fn parse_time(cell: [u8]) -> UnixTime? {
  claim reads_numbers_rightly(cell, result)

  if cell.to_int() is some(seconds) { return PlainSeconds.of(seconds) }
  if time.parse(cell) is some(moment) { return UnixTime.of(moment.seconds()) }
  UnixTime.of((try time.Date.parse(try cell.utf8())).start_of_day().seconds())
}

inline fn parse_stars(cell: [u8]) -> Stars? {
  if cell.size == 1 { Stars.of(Int(cell[0]) - '0') } else { Stars.of(try cell.to_int()) }
}

// Replaces `rows` with those in `text`, to which their spans refer. It returns false unless every
// line is a good row that has no quotes and ends in LF or CR LF. `starts` is scratch space.
pub simd fn read_quickly(
  text: [u8],
  columns: Columns,
  edit starts: List<u32>,
  edit rows: List<Row>,
) -> Bool {
  simd512.enable()
  if text.last() != '\n' or text.size + 65 > u32.max_value() { return false }
  starts.grow_to(text.size + 1 + places.slack, 0)
  counts = find_cells(text, edit starts)
  if counts.quotes > 0 or counts.cells != counts.lines * columns.count { return false }

  rows.truncate(counts.lines)
  rows.grow_to(counts.lines, blank_row)
  var minute = Minute {}, crs_left = counts.crs
  for line, edit row in rows {
    cells = starts[line * columns.count..][..columns.count + 1]
    var end = Int(cells[columns.count]) - 1
    if text[end] != '\n' { return false }
    if text[end - 1] == '\r' {
      end -= 1
      crs_left -= 1
    }

    reviewer = cell_at(cells, columns.reviewer, end)
    product = cell_at(cells, columns.product, end)
    if may_be_blank(text, reviewer) or may_be_blank(text, product) { return false }
    seconds = minute.parse_time(cell_at(cells, columns.time, end).of(text)) else return false
    stars = parse_stars(cell_at(cells, columns.rating, end).of(text)) else return false
    row = Row { reviewer, product, stamp: records.stamp(seconds, stars) }
  }

  crs_left == 0
}

const blank_row = Row {
  reviewer: Span { start: 0, size: 0 },
  product: Span { start: 0, size: 0 },
  stamp: 0,
}

inline fn cell_at(starts: [u32], column: Size, line_end: Int) -> Span {
  Span { start: starts[column], size: min(Int(starts[column + 1]) - 1, line_end) - starts[column] }
}

inline fn may_be_blank(text: [u8], cell: Span) -> Bool {
  if cell.size > 0 and ' ' < text[cell.start] < 0x7f { return false }
  (cell.of(text).utf8() else return true).is_blank()
}

data Counts { cells: Size = 0, lines: Size = 0, crs: Size = 0, quotes: Size = 0 }

// Fills `starts` with where each cell starts, as if there were no quotes, and then the text's size.
inline fn find_cells(text: [u8], edit starts: [u32]) -> Counts {
  var counts = Counts {}, last_block = [u8(0); 64]
  whole_size = text.size.round_down(64)
  starts[0] = 0
  for at in 0..whole_size by 64 { counts.add_block(text[at..at + 64], at, edit starts) }
  last_block[..text.size - whole_size].copy_from(text[whole_size..])
  counts.add_block(last_block, whole_size, edit starts)
  counts
}

inline fn Counts.add_block(edit self, block: [u8], at: Size, edit starts: [u32]) {
  require block.size == 64, at + 65 <= u32.max_value()

  line_ends = masks.bitmask_x64(k => block[k] == '\n')
  ends = line_ends | masks.bitmask_x64(k => block[k] == ',')
  @crs += masks.bitmask_x64(k => block[k] == '\r').count_ones()
  @quotes += masks.bitmask_x64(k => block[k] == '"').count_ones()
  @lines += line_ends.count_ones()
  @cells = places.write(ends, at + 1, edit starts[1..], @cells)
}

// The latest time that was written like 2026-11-11T08:30:00Z, as the two words before its seconds.
// Rows often come in order of time, so the next is usually in the same minute.
data Minute { words: (u64, u64)? = none, start: Int = 0 }

inline fn Minute.parse_time(edit self, cell: [u8]) -> UnixTime? {
  claim reads_numbers_rightly(cell, result)

  if cell.size != 20 { return parse_time(cell) }
  (tens, ones) = (Int(cell[17]) - '0', Int(cell[18]) - '0')
  if cell[16] != ':' or cell[19] != 'Z' or not (0 <= tens <= 5 and 0 <= ones <= 9) {
    return parse_time(cell)
  }

  words = (cell.load_le64(0), cell.load_le64(8))
  if @words != words {
    @start = (try parse_time(cell)) - (10 * tens + ones)
    @words = words
  }

  UnixTime.of(@start + 10 * tens + ones)
}

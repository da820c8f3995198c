// Reads review records from CSV.
import csv
import time
import ./intake { Intake, Row, Span }
import ./names { Hasher, key_bytes }
import ./records { Records, Stars, UnixTime }

pub data BadInput { line: Size, reason: Text }

// Where each of the columns that we read is in a row.
data Columns { reviewer: Size, product: Size, time: Size, rating: Size }

pub fn parse(text: Str, hasher: Hasher = Hasher.new(0), workers: Size = 2) -> Records {
  var all = Intake.new(hasher), cells = List<u8>(), rows = List<Row>()
  {
    var reader = csv.named_reader(text, ',')
    columns = find_columns(reader.names)
    while reader.next() {
      row = reader.row
      line = reader.line
      rows.push(Row {
        reviewer: add_name(edit cells, row[columns.reviewer], "reviewer", line),
        product: add_name(edit cells, row[columns.product], "product", line),
        stamp: records.stamp(
          parse_time(row[columns.time], line),
          parse_stars(row[columns.rating], line),
        ),
      })
    }
  } catch csv.ParseError(e) {
    fail BadInput { line: e.line, reason: "{e.kind.message()}" }
  }

  cells.grow_by(key_bytes, 0)
  for some_rows in rows.chunks(1000) { all.add(cells, some_rows) }
  Records.new([all], workers)
}

fn find_columns(names: [Text]) -> Columns {
  Columns {
    reviewer: find_column(names, "reviewer"),
    product: find_column(names, "product"),
    time: find_column(names, "time"),
    rating: find_column(names, "rating"),
  }
}

fn find_column(names: [Text], wanted: Str) -> Size {
  names.find_where(name => name == wanted)
    else fail BadInput { line: 1, reason: "the header has no column named {wanted}" }
}

fn add_name(edit cells: List<u8>, cell: Str, column: Str, line: Size) -> Span {
  if cell.is_blank() { fail BadInput { line, reason: "the {column} is blank" } }
  cells.extend(cell)
  Span { start: cells.size - cell.size, size: cell.size }
}

fn parse_time(cell: Str, line: Size) -> UnixTime {
  reason = "the time must be like 2026-11-11T08:30:00Z, 2026-11-11 or 1794385800"
  seconds = seconds_since_1970(cell) else fail BadInput { line, reason }
  UnixTime.of(seconds) else fail BadInput { line, reason }
}

fn seconds_since_1970(cell: Str) -> Int? {
  if cell.to_int() is some(seconds) { return seconds }
  if time.parse(cell) is some(moment) { return moment.seconds() }
  time.Date.parse(cell).map(date => date.start_of_day().seconds())
}

fn parse_stars(cell: Str, line: Size) -> Stars {
  reason = "the rating must be a whole number from 1 to 5"
  number = cell.to_int() else fail BadInput { line, reason }
  Stars.of(number) else fail BadInput { line, reason }
}

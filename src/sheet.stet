// Reads CSV that starts with a header, a row at a time. The reviews, the catalog and the cleared
// list are all read by these rules.
import csv

pub data BadInput { line: Size, reason: Text }

pub type Sheet { reader: csv.Reader, header: List<Text>, header_line: Size }

// A named reader would refuse a repeated name, even among the columns that we ignore.
pub fn Sheet.new(text: Str) -> Sheet {
  var reader = csv.reader(text, ',')
  _ = reader.next() catch e { fail bad_csv(e) }
  reader.max_cells = reader.row.size
  Sheet { header: reader.row, header_line: reader.line, reader }
}

// For a file that's read whole, as a catalog or a cleared list is.
pub fn Sheet.of_file(bytes: [u8]) -> Sheet { Sheet.new(bytes.utf8() else fail not_utf8(bytes)) }

fn not_utf8(bytes: [u8]) -> BadInput {
  at = bytes.find_invalid_utf8() else panic("they aren't UTF-8")
  BadInput { line: 1 + bytes[..at].count(byte => byte == '\n'), reason: "the text isn't UTF-8" }
}

fn bad_csv(e: csv.ParseError) -> BadInput {
  kind = if e.kind == :too_many_cells { csv.ErrorKind.wrong_cell_count } else { e.kind }
  BadInput { line: e.line, reason: "{kind.message()}" }
}

pub fn Sheet.column_count(self) -> Size { @header.size }

pub fn Sheet.column(self, wanted: Str) -> Size {
  @optional_column(wanted)
    else fail BadInput { line: @header_line, reason: "the header has no column named {wanted}" }
}

pub fn Sheet.optional_column(self, wanted: Str) -> Size? {
  if @header.count(name => name == wanted) > 1 {
    fail BadInput { line: @header_line, reason: "the header has two columns named {wanted}" }
  }

  @header.find_where(name => name == wanted)
}

// Moves on to the next row, which has a cell for each column, or returns false if there's none.
pub inline fn Sheet.next_row(edit self) -> Bool {
  has_row = @reader.next() catch e { fail bad_csv(e) }
  if has_row and @reader.row.size < @header.size {
    fail bad_csv(csv.ParseError { line: @reader.line, kind: :wrong_cell_count })
  }

  has_row
}

pub inline fn Sheet.cell(self, column: Size) -> Str { @reader.row[column] }

// A cell that names a reviewer or a product, and so can't be blank.
pub inline fn Sheet.name(self, column: Size) -> Str {
  @optional_name(column) else fail @bad_row("the {@header[column]} is blank")
}

// It's none if the cell is blank.
pub inline fn Sheet.optional_name(self, column: Size) -> Str? {
  cell = @cell(column)
  if cell.is_blank() { none } else { cell }
}

pub fn Sheet.bad_row(self, reason: Str) -> BadInput { BadInput { line: @reader.line, reason } }

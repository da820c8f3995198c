import random
import ./plain
import ./samples { parse }
import ./reading

const header = "reviewer,product,time,rating\n"

fn rows_of(text: Str) -> List<samples.Row> { samples.rows_in(parse(text)) }

fn time_of(cell: Str) -> Int { rows_of("{header}ann,mug,{cell},5")[0].time }

test "columns are found by name, and cells may be quoted" {
  expect rows_of(
    "rating,text,time,product,reviewer\r\n4,\"a,\nb\",1970-01-01T00:00:07Z,\"mug, red\",ann\r\n"
  ) == [samples.Row { reviewer: "ann", product: "mug, red", time: 7, stars: 4 }]
}

test "two columns that aren't read may have one name" {
  expect rows_of("id,reviewer,id,product,time,rating\n1,ann,2,mug,1970-01-01T00:00:07Z,4\n")
    == [samples.Row { reviewer: "ann", product: "mug", time: 7, stars: 4 }]
}

test "a column that's read can't be named twice" {
  expect parse("{header.trim()},{each("reviewer", "product", "time", "rating")}\n") fails BadInput {
    line: 1,
    ..,
  }
}

test "other columns change nothing, whatever they're named and hold" (
  seed: u32,
  other_count: u8,
  piece_size: u8,
) {
  var rng = random.new(seed)
  written = samples.crowded_shop(seed, 9, 20)
  var lines = samples.csv_of(written).lines().map(line => line.split(',').map(cell => "{cell}"))
  others = ["", "id", "\"id\"", "Time", " rating", "\"a,\n\"\"b\"", "7", "杯"]
  for _ in 0..other_count % 8 {
    at = rng.below(lines[0].size + 1)
    for edit cells in lines { cells.insert(at, others[rng.below(others.size)]) }
  }

  text = lines.map(cells => cells.join(",") + "\n").join("")
  expect samples.rows_in(parse(text, piece_size: 1 + Int(piece_size))) == plain.latest(written)
}

test "a time is a timestamp, a date or a number of seconds" {
  expect time_of("2026-11-11T08:30:00Z") == 1_794_385_800
  expect time_of("2026-11-11T16:30:00.9+08:00") == 1_794_385_800
  expect time_of("1794385800") == 1_794_385_800
  expect time_of("2026-11-11") == 1_794_355_200
  expect time_of("9999-12-31T23:59:59Z") == 253_402_300_799
  odd_number = each("0", "-7", "46337", "20261111", "202611110830")
  expect time_of(odd_number) fails BadInput { line: 2, .. }
  expect time_of("2026111108") == 2_026_111_108
  expect time_of(each("", "1794385800000", "2026-02-30", "2026-11-11 08:30")) fails BadInput {
    line: 2,
    ..,
  }
}

// Quotes send a row to the library, and so does being in the header's piece.
test "a number is a time just if it has nine or ten digits, however it's read" (seed: u32) {
  var rng = random.new(seed)
  for digit_count in 1..=21 {
    rest = List.filled_by(digit_count - 1, _ => "{rng.below(10)}").join("")
    digits = "{rng.between(1, 9)}{rest}"
    (sign, quote) = (["", "", "+", "00", "-"][rng.below(5)], ["", "\""][rng.below(2)])
    text = "{header}ann,mug,2026-11-11T08:30:00Z,5\nbob,mug,{quote}{sign}{digits}{quote},5\n"
    piece_size = rng.between(1, 99)
    if sign != "-" and digit_count is 9 | 10 {
      rows = samples.rows_in(parse(text, piece_size: piece_size))
      expect rows.any(row => row.reviewer == "bob" and "{row.time}" == digits)
    } else {
      expect parse(text, piece_size: piece_size) fails BadInput { line: 3, .. }
    }
  }
}

test "a bad row is refused with its line" {
  row = each(
    ",mug,1970-01-01T00:00:01Z,5",
    "ann, ,1970-01-01T00:00:01Z,5",
    "ann,mug,1970-01-01T00:00:01Z,0",
    "ann,mug,1970-01-01T00:00:01Z,6",
    "ann,mug,1970-01-01T00:00:01Z,4.5",
    "ann,mug,1970-01-01T00:00:01Z",
    "\"ann",
  )
  expect parse("{header}ann,pen,1970-01-01T00:00:01Z,5\n\n{row}\n") fails BadInput { line: 4, .. }
}

test "a header is needed, but rows aren't" {
  expect rows_of(header) == []
  expect parse("") fails BadInput { line: 1, .. }
  expect parse("reviewer,product,time\n") fails BadInput {
    line: 1,
    reason: "the header has no column named rating",
  }
}

test "a bad header is refused with its line" {
  expect parse("\n\nreviewer,product,time\n") fails BadInput { line: 3, .. }
}

test "damaged input is read or refused" (position: u8, new_byte: Ascii?) {
  var input = copy "{header}ann,\"mug\",2026-11-11T08:30:00Z,5\nbob,pen,2026-11-11,1\n".bytes
  index = Int(position) % input.size
  if new_byte is some(byte) { input[index] = byte } else { input.truncate(index) }
  rows = rows_of(input.utf8_lossy()) catch BadInput(_) { return }
  expect rows.size <= 2
}

const usual_cells = [
  ("reviewer", ["ann", "bob", "a name of more than twenty-four bytes", "\u{feff}cat", " é"]),
  ("product", ["mug", "pen", "hat", "cup", "杯"]),
  (
    "time",
    [
      "2026-11-11T08:30:00Z", "2026-11-11T08:30:59Z", "2026-11-11T08:31:07Z",
      "1969-12-31T23:59:53Z", "2026-11-11", "1794385800",
    ],
  ),
  ("rating", ["1", "2", "5", "+3", "04"]),
  ("text", ["", "good", "bad", "so so", "x"]),
]

const odd_cells = [
  "",
  " ",
  "\u{a0}",
  "0",
  "6",
  "-7",
  "\r",
  "a\rb",
  "\n",
  ",",
  "\"",
  "a\"b",
  "\"4\"",
  "\"a,\n\"\"b\"",
  "2026-11-11T08:30:60Z",
  "2026-11-11T08:30:0xZ",
  "2026-11-11T08:30:00z",
  "2026-02-30T08:30:00Z",
  "2026-11-11T08:30.00Z",
  "2026-11-11T08:30:00+01:00",
  "9999-12-31T23:59:60Z",
]

// The columns come in any order, and about `odd_count` of the cells and line endings are unusual.
fn any_export(seed: u32, row_count: Size, odd_count: Size) -> Text {
  var rng = random.new(seed), order = List.filled_by(4 + rng.below(2), i => i)
  rng.shuffle(edit order)
  ending = ["\n", "\r\n"][rng.below(2)]
  var text =
    ["", "", "\u{feff}", "\n\r\n\n"][rng.below(4)] + order.map(i => usual_cells[i].0).join(",")
  for _ in 0..row_count {
    text.add(if rng.below(4 * row_count) < odd_count { "\n\n" } else { ending })
    text.add(
      order
        .map(i => {
          is_odd = rng.below(5 * row_count) < odd_count
          choices = if is_odd { odd_cells[..] } else { usual_cells[i].1[..] }
          "{choices[rng.below(choices.size)]}"
        })
        .join(",")
    )
  }

  if rng.chance(0.8) { text + ending } else { text }
}

test "pieces of any size give the plain version's rows, or its problem" (
  seed: u32,
  row_count: u8,
  odd_count: u8,
  piece_size: u8,
) {
  text = any_export(seed, row_count % 40, odd_count % 4)
  expected = plain.parse(text) catch BadInput(problem) {
    _ = parse(text, piece_size: 1 + Int(piece_size)) catch BadInput(found) {
      expect found == problem
      return
    }

    panic("that should have been refused")
  }

  input = parse(text, piece_size: 1 + Int(piece_size))
  expect samples.rows_in(input) == plain.latest(expected)
  expect input.review_count() + input.replaced_count == expected.size
}

test "each blank line at the top moves a problem down a line" (blank_count: u8, piece_size: u8) {
  good = "{header}ann,mug,1970-01-01T00:00:01Z,5\n"
  text = each(
    "reviewer,product,rating\n",
    "reviewer,product,time,rating,time\n",
    "reviewer,pro\"duct,time,rating\n",
    "{good}ann,mug,1970-01-01T00:00:01Z\n",
    "{good}ann,mug,1970-01-01T00:00:01Z,5,6\n",
    "{good} ,mug,1970-01-01T00:00:01Z,5\n",
    "{good}ann, ,1970-01-01T00:00:01Z,5\n",
    "{good}ann,mug,x,5\n",
    "{good}ann,mug,1970-01-01T00:00:01Z,6\n",
  )
  line = text.lines().size + blank_count
  moved = each("\n", "\r\n").repeat(blank_count) + text
  _ = parse(moved, piece_size: 1 + Int(piece_size)) catch BadInput(problem) {
    expect problem.line == line
    return
  }

  panic("that should have been refused")
}

test "input that isn't UTF-8 is refused as that, even after a bad row" {
  text = concat([
    header,
    each("", "a bad row\n"),
    "ann,mug,1970-01-01T00:00:01Z,5\n".repeat(9),
    [u8(0xff)],
    ",mug,1970-01-01T00:00:01Z,5\n",
  ])
  expect parse(text, piece_size: each(30, 999)) fails NotUtf8 {}
}

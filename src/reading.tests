import ./samples
import ./reading

const header = "reviewer,product,time,rating\n"

fn rows_of(text: Str) -> List<samples.Row> { samples.rows_in(parse(text)) }

fn time_of(cell: Str) -> Int { rows_of("{header}ann,mug,{cell},5")[0].time }

test "columns are found by name, and cells may be quoted" {
  expect rows_of("rating,text,time,product,reviewer\r\n4,\"a,\nb\",7,\"mug, red\",ann\r\n")
    == [samples.Row { reviewer: "ann", product: "mug, red", time: 7, stars: 4 }]
}

test "a time is a timestamp, a date or a number of seconds" {
  expect time_of("2026-11-11T08:30:00Z") == 1_794_385_800
  expect time_of("2026-11-11T16:30:00.9+08:00") == 1_794_385_800
  expect time_of("1794385800") == 1_794_385_800
  expect time_of("2026-11-11") == 1_794_355_200
  expect time_of("9999-12-31T23:59:59Z") == 253_402_300_799
  expect time_of(each("", "1794385800000", "2026-02-30", "2026-11-11 08:30")) fails BadInput {
    line: 2,
    ..,
  }
}

test "a bad row is refused with its line" {
  row = each(
    ",mug,1,5",
    "ann, ,1,5",
    "ann,mug,1,0",
    "ann,mug,1,6",
    "ann,mug,1,4.5",
    "ann,mug,1",
    "\"ann",
  )
  expect parse("{header}ann,pen,1,5\n\n{row}\n") fails BadInput { line: 4, .. }
}

test "a header is needed, but rows aren't" {
  expect rows_of(header) == []
  expect parse("") fails BadInput { line: 1, .. }
  expect parse("reviewer,product,time\n") fails BadInput {
    line: 1,
    reason: "the header has no column named rating",
  }
}

test "damaged input is read or refused" (position: u8, new_byte: Ascii?) {
  var input = copy "{header}ann,\"mug\",2026-11-11T08:30:00Z,5\nbob,pen,2026-11-11,1\n".bytes
  index = Int(position) % input.size
  if new_byte is some(byte) { input[index] = byte } else { input.truncate(index) }
  rows = rows_of(input.utf8_lossy()) catch reading.BadInput(_) { return }
  expect rows.size <= 2
}

import random

const header = "reviewer,product,time,rating\n"

fn time_of(cell: Str) -> Int { parse("{header}ann,mug,{cell},5").reviews[0].time }

test "names are numbered in order, and reviews are sorted by product and time" {
  records = parse("{header}bob,pen,30,2\nann,pen,40,5\nbob,mug,50,1\n")
  expect records.reviewers == ["ann", "bob"] and records.products == ["mug", "pen"]
  expect records.reviews_of(0) == [Review { reviewer: 1, product: 0, time: 50, stars: 1 }]
  expect records.reviews_of(1) == [
    Review { reviewer: 1, product: 1, time: 30, stars: 2 },
    Review { reviewer: 0, product: 1, time: 40, stars: 5 },
  ]
}

test "columns are found by name, and cells may be quoted" {
  records = parse("rating,text,time,product,reviewer\r\n4,\"a,\nb\",7,\"mug, red\",ann\r\n")
  expect records.products == ["mug, red"]
  expect records.reviews == [Review { reviewer: 0, product: 0, time: 7, stars: 4 }]
}

test "a time is a timestamp, a date or a number of seconds" {
  expect time_of("2026-11-11T08:30:00Z") == 1_794_385_800
  expect time_of("2026-11-11T16:30:00.9+08:00") == 1_794_385_800
  expect time_of("1794385800") == 1_794_385_800
  expect time_of("2026-11-11") == 1_794_355_200
  expect time_of("9999-12-31T23:59:59Z") == 253_402_300_799
  expect time_of(each("", "1794385800000", "2026-02-30", "2026-11-11 08:30")) fails BadInput {
    line: 2,
    ..,
  }
}

test "only the latest review of a product counts, and the higher one in a tie" {
  records = parse("{header}ann,mug,20,1\nann,mug,10,5\nann,pen,10,4\nann,pen,10,2\n")
  expect records.reviews.map(review => Int(review.stars)) == [1, 4]
  expect records.replaced_count == 2
}

test "a bad row is refused with its line" {
  row = each(
    ",mug,1,5",
    "ann, ,1,5",
    "ann,mug,1,0",
    "ann,mug,1,6",
    "ann,mug,1,4.5",
    "ann,mug,1",
    "\"ann",
  )
  expect parse("{header}ann,pen,1,5\n\n{row}\n") fails BadInput { line: 4, .. }
}

test "a header is needed, but rows aren't" {
  expect parse(header).reviews == []
  expect parse("") fails BadInput { line: 1, .. }
  expect parse("reviewer,product,time\n") fails BadInput {
    line: 1,
    reason: "the header has no column named rating",
  }
}

type Few = Int where 0 <= it < 4

test "the order of the rows doesn't matter" (cells: List<(Few, Few, Few, Stars)>, seed: u32) {
  var rows = cells.map(row => "r{row.0},p{row.1},{row.2},{row.3}\n"), rng = random.new(seed)
  before = parse(header + rows.join(""))
  rng.shuffle(edit rows)
  expect parse(header + rows.join("")) == before
}

test "damaged input is read or refused" (position: u8, new_byte: Ascii?) {
  var input = copy "{header}ann,\"mug\",2026-11-11T08:30:00Z,5\nbob,pen,2026-11-11,1\n".bytes
  index = Int(position) % input.size
  if new_byte is some(byte) { input[index] = byte } else { input.truncate(index) }
  records = parse(input.utf8_lossy()) catch BadInput(_) { return }
  expect records.reviews.size <= 2
}

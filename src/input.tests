import system { FakeDisk }
import ./plain
import ./records { Records }
import ./samples { Row }

with Fs, Disk, FileInfo, FileControl = FakeDisk.new()

const at = "1970-01-01T00:00:01Z"

fn read_text(text: Str, workers: Size) -> List<Intake> {
  Fs.files["in"] = copy text.bytes
  read("in", Hasher.new(1), workers, 40)
}

fn rows_in(take intakes: List<Intake>) -> List<Row> { samples.rows_in(Records.new(intakes, 2)) }

test "a file is read in parts" (seed: u32, size: u8, workers: u8) {
  written = samples.crowded_shop(seed, 30 + Int(size), 20)
  intakes = read_text(samples.csv_of(written), 1 + workers % 6)
  expect intakes.size == 1 + workers % 6
  expect rows_in(intakes) == plain.latest(written)
}

test "a part never starts inside a quoted cell, or before the header" {
  quoted = "\"{"bob,pen,{at},5\n".repeat(each(1, 3, 30))}\",mug,1970-01-01T00:00:02Z,4\n"
  text = "{each("", "\n")}reviewer,product,time,rating\n{"ann,mug,{at},5\n{quoted}".repeat(3)}"
  expect rows_in(read_text(text, each(2, 3, 4))) == plain.latest(plain.parse(text))
}

test "a bad row in a later part is refused with its line" {
  text = "reviewer,product,time,rating\n{"ann,mug,{at},5\n".repeat(30)}ann,mug,{at},6\n"
  expect read_text(text, 4) fails BadInput { line: 32, .. }
}

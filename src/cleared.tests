import ./samples { Row }

fn names_in(text: Str) -> List<Text> { Cleared.parse(text).names.keys() }

fn problem_in(bytes: [u8]) -> Text {
  _ = Cleared.parse(bytes) catch e { return "{e.line}: {e.reason}" }
  "none"
}

test "other columns are ignored, and so are repeats and empty lines" {
  text = "\u{feff}note,reviewer,note\r\n\"a,\nb\",eve,\r\n\r\n,\"a, b\",\r\nagain,eve,"
  expect names_in(text) == ["eve", "a, b"]
  expect names_in("reviewer\nann\n\nbob\n\n") == ["ann", "bob"]
}

test problem_in {
  ""                          => "1: the header has no column named reviewer"
  "\nname\nann\n"             => "2: the header has no column named reviewer"
  "reviewer,reviewer\n"       => "1: the header has two columns named reviewer"
  "reviewer\n"                => "none"
  "reviewer\n\"a\nb\"\n \t\n" => "4: the reviewer is blank"
  "reviewer\nann\n\"\"\n"     => "3: the reviewer is blank"
  "reviewer,reason\n,\n"      => "2: the reviewer is blank"
}

test "a row that isn't good CSV is refused with its line" {
  expect problem_in("reviewer,reason\nann,\n{each("bob", "bob,a,b", "bob,\"a", "bob\",")}\n")
    .starts_with("3: ")
}

expect problem_in(concat(["reviewer\n \nann", [u8(0xff)]])) == "3: the text isn't UTF-8"

test "an account is counted once, if it has reviews under exactly that name" {
  reviews = [("ann", "mug"), ("ann", "pen"), ("bob", "mug"), ("cat", "mug"), ("dan", "mug")]
  input =
    samples.records_of(reviews.map(((reviewer, product)) => Row { reviewer, product, time: 0 }))
  expect Cleared.parse("reviewer\nann\nann\nBob\n cat\nmug\nzoe\n").count_in(input) == 1
  expect Cleared.parse("reviewer\ndan\ncat\nbob\nann\n").count_in(input) == 4
}

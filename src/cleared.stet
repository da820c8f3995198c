// The analyst's list of the accounts that they've looked into and cleared.
import csv
import ./links { Links }
import ./records { Records }
import ./rows { BadInput }

// The names are only looked up, so the order of the rows can't matter.
pub type Cleared { names: Set<Text> }

pub fn Cleared.has(self, name: Str) -> Bool { @names.has(name) }

// How many of the listed accounts have reviews.
pub fn Cleared.count_in(self, input: Records) -> Int {
  var count = 0
  for reviewer in 0..u32(input.reviewer_count) { count += Int(@has(input.name_of(reviewer))) }
  count
}

// Keeps just the links that have no cleared account at either end.
pub fn Cleared.drop_links(self, edit linked: Links, input: Records) {
  claim linked.reviewers == old linked.reviewers
  claim every link in linked.all {
    (old linked.all).has(link)
      and not @has(input.name_of(linked.reviewers[link.first]))
      and not @has(input.name_of(linked.reviewers[link.second]))
  }

  claim every link in old linked.all {
    linked.all.has(link)
      or @has(input.name_of(linked.reviewers[link.first]))
      or @has(input.name_of(linked.reviewers[link.second]))
  }

  is_cleared = linked.reviewers.map(reviewer => @has(input.name_of(reviewer)))
  linked.all.retain(link => not is_cleared[link.first] and not is_cleared[link.second])
}

pub fn parse(bytes: [u8]) -> Cleared {
  text = rows.text_of(bytes)
  var reader = csv.reader(text, ','), names = Set<Text>()
  header = rows.read_header(edit reader)
  reviewer_at = header.column("reviewer")

  while rows.read_row(edit reader, header) {
    name = reader.row[reviewer_at]
    if name.is_blank() {
      fail BadInput { line: reader.line, reason: "the reviewer is blank" }
    }

    names.add(name)
  }

  Cleared { names }
}

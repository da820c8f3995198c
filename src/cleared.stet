// The analyst's list of the accounts that they've looked into and cleared.
import ./links { Links }
import ./records { Records }
import ./sheet { Sheet }

// The names are only looked up, so the order of the rows can't matter.
pub type Cleared { names: Set<Text> }

pub fn Cleared.has(self, name: Str) -> Bool { @names.has(name) }

// How many of the listed accounts have reviews.
pub fn Cleared.count_in(self, input: Records) -> Int {
  var count = 0
  for reviewer in 0..u32(input.reviewer_count) { count += Int(@has(input.name_of(reviewer))) }
  count
}

// Keeps just the links that have no cleared account at either end.
pub fn Cleared.drop_links(self, edit linked: Links, input: Records) {
  claim linked.reviewers == old linked.reviewers
  claim every link in linked.all {
    (old linked.all).has(link)
      and not @has(input.name_of(linked.reviewers[link.first]))
      and not @has(input.name_of(linked.reviewers[link.second]))
  }

  claim every link in old linked.all {
    linked.all.has(link)
      or @has(input.name_of(linked.reviewers[link.first]))
      or @has(input.name_of(linked.reviewers[link.second]))
  }

  is_cleared = linked.reviewers.map(reviewer => @has(input.name_of(reviewer)))
  linked.all.retain(link => not is_cleared[link.first] and not is_cleared[link.second])
}

pub fn Cleared.parse(bytes: [u8]) -> Cleared {
  var sheet = Sheet.of_file(bytes), names = Set<Text>()
  reviewer_at = sheet.column("reviewer")
  while sheet.next_row() { names.add(sheet.name(reviewer_at)) }
  Cleared { names }
}

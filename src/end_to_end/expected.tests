// Writes out a whole text report from its figures, so that a test gives each of those once and
// still checks every byte. It doesn't call the program's own code.
import unicode
import ./shops { Friend, friends }

// The figures at the top of a report.
pub data Summary {
  reviews: Int,
  products: Int,
  reviewers: Int,
  bestseller_size: Int,
  bestsellers: Int = 0,
  listed: Int? = none,
  cleared: Int? = none,
  links: Int = 0,
}

// Friends who all reviewed just the same products, so that any two are linked.
pub data Group {
  members: List<Friend> = friends,
  ratings: List<Ratings>,
  points_by_hours_apart: List<(Int, Int)>,
  bar: Int = 0,
  date: Text = "2026-11-11",

  // The line below each link, with GAP for its gap. Without this, it has the products in order.
  evidence: Text? = none,
}

// Some products that have the same rating, and the same one without the group.
pub data Ratings { of: List<Text>, overall: Text, without: Text }

pub fn report(summary: Summary, groups: [Group] = []) -> Text {
  var text = "Read {counted(summary.reviews, "review")} of {counted(summary.products, "product")}"
  text.add(" by {counted(summary.reviewers, "reviewer")}.\n")
  text.add("Set aside {summary.bestsellers} bestsellers")
  text.add(" ({summary.bestseller_size} or more reviews).\n")
  if summary.listed is some(count) { text.add("The catalog has {count} of the products.\n") }
  if summary.cleared is some(count) { text.add("The cleared list has {count} of the reviewers.\n") }
  text.add("{summary.links} pairs overlapped more than comparable pairs did in 19 shuffles.\n")
  if groups.is_empty() { return text + "Found no groups.\n" }

  text.add("Found {counted(groups.size, "group")} for a person to review.")
  text.add(" Overlap isn't proof of payment.\n")
  for i, group in groups {
    size = group.members.size
    text.add("\nGroup {i + 1}: {size} reviewers, {size * (size - 1) / 2} links\n\n")
    text.add(group.product_table())
    for member in group.members { text.add(group.links_of(member)) }
  }

  text
}

fn Group.product_table(self) -> Text {
  over = gap_text(@members[@members.size - 1].hours)
  gave = "{@members[0].stars}.00 ({@members.size})"
  var rows: List<List<Text>> = [
    ["Product", "From (UTC)", "Over", "Group gave", "Rating", "Without group", "Without any group"],
  ]
  for rated in @ratings {
    for product in rated.of {
      rows.push([product, "{@date} 00:00", over, gave, rated.overall, rated.without, rated.without])
    }
  }

  unicode.format_table(rows, [])
}

// The closest partners have the most points, and so come first.
fn Group.links_of(self, member: Friend) -> Text {
  products = @ratings.flat_map(rated => rated.of)
  evidence = @evidence else products.map(product => "{product} (GAP apart)").join(", ")
  partners = @members
    .filter(other => other != member)
    .map(other => ((other.hours - member.hours).abs(), other.name))
    .sorted()

  var text = "\n{member.name} has {products.size} reviews and {partners.size} links:\n"
  for (hours, name) in partners {
    (_, points) = @points_by_hours_apart.first_where(((apart, _)) => apart == hours)
      else panic("each gap needs its points")
    text.add("  {name}: {points.with_commas()} points")
    text.add(", where shuffles reached {@bar.with_commas()}\n")
    text.add("    {evidence.replace("GAP", gap_text(hours))}\n")
  }

  text
}

table gap_text(hours: Int) -> Text {
  0    => "0s"
  1    => "60m"
  else => "{hours}h"
}

fn counted(count: Int, noun: Str) -> Text {
  "{count.with_commas()} {noun}{if count == 1 { "" } else { "s" }}"
}

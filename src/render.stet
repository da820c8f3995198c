// Lays a report out for a person to read.
import printf
import time
import unicode
import ./report { Evidence, Finding, Impact, Member, Rating, Report, Shared }

pub fn text(findings: Report) -> Text {
  var out = summary(findings)
  for i, group in findings.groups { add_group(edit out, i + 1, group) }
  out
}

fn summary(findings: Report) -> Text {
  settings = findings.settings
  var out = "Read {counted(findings.review_count, "review")}"
  out.add(" of {counted(findings.product_count, "product")}")
  out.add(" by {counted(findings.reviewer_count, "reviewer")}.\n")
  if findings.replaced_count > 0 {
    out.add("Left out {counted(findings.replaced_count, "review")} that a later one replaced.\n")
  }

  out.add("Set aside {counted(findings.bestseller_count, "bestseller")}")
  out.add(" ({settings.bestseller_size.with_commas()} or more reviews).\n")
  if findings.catalog_count is some(count) {
    out.add("The catalog has {count.with_commas()} of the products.\n")
  }

  if findings.cleared_count is some(count) {
    out.add("The cleared list has {count.with_commas()} of the reviewers.\n")
  }

  out.add("{counted(findings.link_count, "pair")} overlapped more than comparable pairs did")
  out.add(" in {counted(settings.shuffles, "shuffle")}.\n")
  if findings.groups.is_empty() {
    out.add("Found no groups.\n")
  } else {
    out.add("Found {counted(findings.groups.size, "group")} for a person to review.")
    out.add(" Overlap isn't proof of payment.\n")
  }

  out
}

fn add_group(edit out: Text, number: Int, group: Finding) {
  out.add("\nGroup {number}: {counted(group.members.size, "reviewer")}")
  out.add(", {counted(group.link_count, "link")}\n\n")

  shared = group.products.filter(impact => impact.by_group.review_count > 1)
  headings: List<Text> = [
    "Product", "From (UTC)", "Over", "Group gave", "Rating", "Without group", "Without any group",
  ]
  out.add(unicode.format_table([headings] + shared.map(impact_row), []))
  if shared.size < group.products.size {
    out.add("--json also has {counted(group.products.size - shared.size, "product")}")
    out.add(" that only one member reviewed.\n")
  }

  for member in group.members { add_member(edit out, member) }
}

fn impact_row(impact: Impact) -> List<Text> {
  [
    if impact.is_bestseller { "{impact.product} (bestseller)" } else { impact.product },
    time.format(impact.first_by_group)[..16].replace("T", " "),
    span((impact.last_by_group - impact.first_by_group).seconds()),
    rating(impact.by_group),
    rating(impact.overall),
    rating(impact.without_group),
    rating(impact.without_any_group),
  ]
}

fn rating(of: Rating) -> Text {
  average = of.average else return "no reviews"
  "{average} ({of.review_count.with_commas()})"
}

fn add_member(edit out: Text, member: Member) {
  out.add("\n{safe(member.reviewer)} has {counted(member.review_count, "review")}")
  out.add(" and {counted(member.link_count, "link")}")
  if member.links.size < member.link_count { out.add(", of which these are the strongest") }
  out.add(":\n")
  for link in member.links { add_link(edit out, link) }
}

fn add_link(edit out: Text, link: Evidence) {
  out.add("  {safe(link.partner)}: {link.score.with_commas()} points")
  out.add(", where shuffles reached {link.bar.with_commas()}\n")

  evidence = link.shared.filter(shared => shared.points > 0).sorted_by(shared => -shared.points)
  out.add("    {evidence.map(shared_product).join(", ")}")
  if evidence.size < link.shared.size {
    out.add(", and {link.shared.size - evidence.size} more worth no points")
  }

  out.add("\n")
}

fn shared_product(shared: Shared) -> Text {
  note = if shared.also_in is some(category) { ", also in {safe(category)}" } else { "" }
  "{safe(shared.product)} ({span(shared.gap_seconds)} apart{note})"
}

// Rounds down, to a unit that leaves at least two of it.
table span(seconds: Int) -> Text {
  0..120        => "{seconds}s"
  120..7200     => "{seconds / 60}m"
  7200..172_800 => "{seconds / 3600}h"
  else          => "{seconds / 86_400}d"
}

fn counted(count: Int, noun: Str) -> Text {
  "{count.with_commas()} {noun}{if count == 1 { "" } else { "s" }}"
}

// Names come from the people under suspicion, so they mustn't be able to add lines or move the
// cursor.
fn safe(name: Str) -> Text { printf.replace_control_chars(name) }

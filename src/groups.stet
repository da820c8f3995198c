// Turns links into groups, in which every member is linked directly to several others.
import graph { Graph }
import ./links { Link }

// With only one link each, a group could be a chain of strangers.
pub type MinLinks = Int where it >= 2

// The members are in order, and so are the links.
pub type Group {
  pub readonly members: List<u32>,
  pub readonly links: List<Link>,
  pub readonly min_links: MinLinks,
}
  // No link is counted twice, and none leads out of the group.
  claim every i in 1..@links.size { is_before(@links[i - 1], @links[i]) }
  claim every link in @links { @members.has(link.first) and @members.has(link.second) }
  claim every member in @members {
    @links.count(link => link.first == member or link.second == member) >= @min_links
  }

fn is_before(a: Link, b: Link) -> Bool {
  a.first < b.first or (a.first == b.first and a.second < b.second)
}

// Panics if the links don't make a group, which would be a bug in the search that chose them.
fn Group.checked(take group_links: List<Link>, min_links: MinLinks) -> Group {
  claim result.min_links == min_links and result.links == group_links

  var counts = Map<u32, Int>()
  for i, link in group_links {
    invariant every member: u32 {
      (counts.get(member) else 0)
        == group_links[..i].count(l => l.first == member or l.second == member)
    }

    invariant every done in group_links[..i] { counts.has(done.first) and counts.has(done.second) }

    counts.increment(link.first)
    counts.increment(link.second)
  }

  if not counts.all((_, count) => count >= min_links) { panic("a member has too few links") }
  if not (every i in 1..group_links.size { is_before(group_links[i - 1], group_links[i]) }) {
    panic("a group's links are repeated or out of order")
  }

  Group { members: counts.keys().sorted(), links: group_links, min_links }
}

pub fn Group.total_score(self) -> Int { @links.sum(link => link.score) }

// `all_links` has to be in order of its reviewers. The group with the most evidence comes first.
pub fn find(all_links: [Link], reviewer_count: Size, min_links: MinLinks) -> List<Group> {
  claim every group in result { group.min_links == min_links }
  claim every group in result {
    every link in group.links { all_links.has(link) }
  }

  kept = without_loose_members(all_links, reviewer_count, min_links)
  var components = graph.UnionFind.new()
  for link in kept { _ = components.union(link.first, link.second) }
  labels = components.labels(reviewer_count)

  var found = List<Group>()
  for _, group_links in kept.group_by(link => labels[link.first]) {
    invariant every group in found {
      every link in group.links { kept.has(link) }
    }

    found.push(Group.checked(group_links, min_links))
  }

  found.sort_by(group => -group.total_score())
  found
}

// Drops anyone who has too few links, and then anyone who has too few without them, and so on.
fn without_loose_members(all_links: [Link], reviewer_count: Size, min_links: Int) -> List<Link> {
  claim every link in result { all_links.has(link) }

  edges = all_links.flat_map(link => [
    (Int(link.first), Int(link.second)),
    (Int(link.second), Int(link.first)),
  ])
  partners = Graph.from_edges(reviewer_count, edges) else panic("links are between reviewers")

  var counts = List.filled_by(reviewer_count, reviewer => Int(partners.successors(reviewer).size))
  var dropping = List<Size>()
  for reviewer, count in counts {
    if 0 < count < min_links { dropping.push(reviewer) }
  }

  while dropping.pop() is some(reviewer) {
    for partner in partners.successors(reviewer) {
      counts[partner] -= 1
      if counts[partner] == min_links - 1 { dropping.push(partner) }
    }
  }

  all_links.filter(link => counts[link.first] >= min_links and counts[link.second] >= min_links)
}

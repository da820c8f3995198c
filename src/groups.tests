type Person = u32 where it < 9

fn links_of(edges: [(u32, u32)]) -> List<Link> {
  ends = edges.filter(((a, b)) => a != b).map(((a, b)) => (min(a, b), max(a, b)))
  Set.of(ends).keys().sorted().map(((first, second)) => Link { first, second, score: 1, bar: 0 })
}

fn clique(people: [u32]) -> List<(u32, u32)> { people.flat_map(a => people.map(b => (a, b))) }

fn members_of(edges: [(u32, u32)], min_links: MinLinks) -> List<List<u32>> {
  find(links_of(edges), 20, min_links).map(group => group.members)
}

test "pairs, chains and stars aren't groups" {
  expect members_of([], 2) == []
  expect members_of([(0, 1), (1, 2), (2, 3), (3, 4)], 2) == []
  expect members_of([(0, 1), (0, 2), (0, 3), (0, 4)], 2) == []
  expect members_of(clique([0, 1, 2]), 3) == []
}

test "links to people who are dropped don't count" {
  // 4 has three links, but one is to 5, who has only two.
  edges = clique([0, 1, 2, 3]) + [(4, 0), (4, 1), (4, 5), (5, 2)]
  expect members_of(edges, 3) == [[0, 1, 2, 3]]
  expect members_of(edges, 2) == [[0, 1, 2, 3, 4, 5]]
}

test "the group with the most evidence comes first" {
  expect members_of(clique([0, 2, 4]) + clique([1, 3, 5, 7]), 2) == [[1, 3, 5, 7], [0, 2, 4]]
}

// Tries every set of people. The groups are the largest sets that are well linked and connected.
fn model_groups(all: [Link], min_links: Int) -> List<List<u32>> {
  var is_member = [false; 9]
  for set in 0..1 << 9 {
    people = List.filled_by(9, i => u32(i)).filter(person => ((set >> person) & 1) == 1)
    inside = all.filter(link => people.has(link.first) and people.has(link.second))
    if people.all(p => inside.count(link => link.first == p or link.second == p) >= min_links) {
      for person in people { is_member[person] = true }
    }
  }

  var labels = List.filled_by(9, i => i)
  for _ in 0..9 {
    for link in all.filter(link => is_member[link.first] and is_member[link.second]) {
      lowest = min(labels[link.first], labels[link.second])
      labels[link.first] = lowest
      labels[link.second] = lowest
    }
  }

  members = List.filled_by(9, i => u32(i)).filter(person => is_member[person])
  members.group_by(person => labels[person]).values().sorted()
}

test "groups match a model" (edges: [(Person, Person); 24], size: u8, extra_links: Bool) {
  chosen = edges[size % 25..].map(((a, b)) => (u32(a), u32(b)))
  min_links = 2 + Int(extra_links)
  expect members_of(chosen, min_links).sorted() == model_groups(links_of(chosen), min_links)
}

import random
import ./plain { Rules, Scored }
import ./records { Records }
import ./samples { Row, criteria_of, timeline_of }

fn search_all(input: Records, rules: Rules) -> List<Scored> {
  timeline = timeline_of(input, rules)
  var board = Scoreboard.new(timeline, is_real: true)
  run(timeline, timeline.real, criteria_of(rules), edit board)
  samples.named(board.kept, input, timeline)
}

// Searches the real history, and returns how many marks that sets or clears, and how many pairs it
// would score.
pub fn work_done(timeline: Timeline, criteria: Criteria) -> (Int, Int) {
  index = Index.new(timeline, timeline.real, criteria)
  var searcher = Search.new(index), marks = 0, scored = 0
  for reviewer in 0..index.owners.size {
    searcher.find_candidates(index, reviewer)
    marks += 2 * searcher.crowds.sum(entry => Int(entry.crowd_end - entry.crowd_start))
    scored += searcher.candidates.size
  }

  (marks, scored)
}

fn compare_everyone(rows: [Row], rules: Rules) -> List<Scored> {
  plain.Shop.new(rows, rules.bestseller_size).scores(rules)
}

fn ann_and_bob(score: Int) -> List<Scored> { [Scored { first: "ann", second: "bob", score }] }

test "a pair's score adds up the products that they reviewed close together" {
  input = samples.parse("""
    reviewer,product,time,rating
    ann,mug,1970-01-01,5
    bob,mug,1970-01-01,5
    ann,pen,1970-01-01,5
    bob,pen,1970-01-01T00:00:25Z,5
    ann,hat,1970-01-01,5
    bob,hat,1970-01-01T00:01:40Z,5
    cat,cup,1970-01-01,5
    dan,cup,1970-01-01,5
    """)
  expect search_all(input, Rules { window: 100, min_shared: 2 }) == ann_and_bob(100 + 75)
  expect search_all(input, Rules { window: 100, min_shared: 3 }) == []
  expect search_all(input, Rules { window: 200, min_shared: 3 }) == ann_and_bob(100 + 87 + 50)
  expect search_all(input, Rules { window: 200, min_shared: 2, bestseller_size: 2 }) == []
}

test "the search finds what comparing everyone does" (seed: u32, size: u8, a: u8, b: u8, c: u8) {
  rows = samples.crowded_shop(seed, size, 20)
  rules = Rules { window: 1 + a % 24, min_shared: 2 + b % 4, bestseller_size: 25 - Int(c % 24) }
  expect search_all(samples.records_of(rows), rules) == compare_everyone(rows, rules)
}

test "the search finds what comparing everyone does, when there are many pairs" {
  rows = samples.crowded_shop(7, 500, 20)
  rules = Rules { window: each(8, 30), min_shared: each(2, 3, 5), bestseller_size: 18 }
  expected = compare_everyone(rows, rules)
  expect expected.size > 20 and search_all(samples.records_of(rows), rules) == expected
}

// A pair's period seldom decides a link, so comparing links alone would miss some wrong ones.
test "every pair belongs to the plain version's period" (seed: u32, size: u8, a: u8, b: u8) {
  rows =
    samples.crowded_shop(seed, size, 12).map(row => Row { ..row, time: row.time * samples.day })
  rules = Rules {
    window: (1 + a % 6) * samples.day,
    min_shared: 2,
    bestseller_size: 99,
    min_period_reviews: 1 + b % 30,
    catalog: each([], samples.random_catalog(seed, rows)),
  }

  input = samples.records_of(rows)
  timeline = timeline_of(input, rules)
  var board = Scoreboard.new(timeline, is_real: true)
  run(timeline, timeline.real, criteria_of(rules), edit board)
  found = board.kept.map(pair => (copy samples.named([pair], input, timeline)[0], Int(pair.period)))
  expect found.sorted_by(((pair, _)) => (pair.first[..], pair.second[..]))
    == plain.Shop.new(rows, 99, rules.catalog).scores_with_periods(rules)
}

test "earlier searches leave nothing behind that changes a later one" {
  timeline = Timeline.new(samples.records_of(samples.crowded_shop(7, 150, 20)), 18)
  index = Index.new(timeline, timeline.real, Criteria { window: 8, min_shared: 3 })
  var reused = Search.new(index), rng = random.new(1), candidate_count = 0
  for _ in 0..600 {
    reviewer = rng.below(index.owners.size)
    var fresh = Search.new(index)
    fresh.find_candidates(index, reviewer)
    reused.find_candidates(index, reviewer)
    expect reused.candidates == fresh.candidates
    candidate_count += fresh.candidates.size
  }

  expect candidate_count > 100
}

// Going over everyone's marks, even once in a hundred searches, takes the square of their number.
test "a search doesn't touch the mark of someone who's in none of its crowds" {
  rows =
    samples.ring("friend", 2, samples.items(0, 4)) + samples.ring("stranger", 1, ["x", "y", "z"])
  timeline = Timeline.new(samples.records_of(rows), 99)
  index = Index.new(timeline, timeline.real, Criteria { window: samples.day, min_shared: 3 })
  var searcher = Search.new(index)
  searcher.marks[2] = 1
  for _ in 0..600 {
    searcher.find_candidates(index, 1)
    expect searcher.candidates == [0] and searcher.marks[2] == 1
  }
}

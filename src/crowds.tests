import random
import ./records { Records }
import ./samples

// A score, with the reviewers as `Records` numbers them, the lower first.
type Scored = (Int, Int, Int)

fn search_all(input: Records, bestseller_size: Int, criteria: Criteria) -> List<Scored> {
  timeline = Timeline.new(input, bestseller_size)
  var board = Scoreboard { bars: pairs.Bars.new(), is_real: true }, scored = List<Scored>()
  search(timeline, timeline.real, criteria, edit board)
  for pair in board.kept {
    a = Int(timeline.reviewers[pair.busier.rank])
    b = Int(timeline.reviewers[pair.quieter.rank])
    scored.push((min(a, b), max(a, b), pair.score))
  }

  scored.sorted()
}

// The model compares everyone with everyone, on every product, and calls nothing that it checks.
fn compare_everyone(input: Records, bestseller_size: Int, criteria: Criteria) -> List<Scored> {
  everyone = input.reviewers.size
  var scored = List<Scored>()
  for a in 0..everyone {
    for b in a + 1..everyone {
      var points = List<Int>()
      for product in 0..input.products.size {
        reviews = input.reviews_of(product)
        if reviews.size >= bestseller_size { continue }
        by_a = reviews.first_where(review => review.reviewer == a) else continue
        by_b = reviews.first_where(review => review.reviewer == b) else continue
        bits = (F64(everyone).ln() - F64(reviews.size).ln()) / F64(2).ln()
        rarity = (100.0 * bits).round().to_int() else panic("that's a small number")
        weight = rarity * (criteria.window - (by_a.time - by_b.time).abs()) / criteria.window
        if weight > 0 { points.push(weight) }
      }

      if points.size >= criteria.min_shared { scored.push((a, b, points.sum())) }
    }
  }

  scored
}

test "a pair's score adds up the products that they reviewed close together" {
  input = records.parse("""
    reviewer,product,time,rating
    ann,mug,0,5
    bob,mug,0,5
    ann,pen,0,5
    bob,pen,25,5
    ann,hat,0,5
    bob,hat,100,5
    cat,cup,0,5
    dan,cup,0,5
    """)
  expect search_all(input, 99, Criteria { window: 100, min_shared: 2 }) == [(0, 1, 100 + 75)]
  expect search_all(input, 99, Criteria { window: 100, min_shared: 3 }) == []
  expect search_all(input, 99, Criteria { window: 200, min_shared: 3 }) == [(0, 1, 100 + 87 + 50)]
  expect search_all(input, 2, Criteria { window: 200, min_shared: 2 }) == []
}

test "the search finds what comparing everyone does" (seed: u32, size: u8, a: u8, b: u8, c: u8) {
  input = samples.records_of(samples.crowded_shop(seed, size, 20))
  criteria = Criteria { window: 1 + a % 24, min_shared: 2 + b % 4 }
  bestseller_size = 25 - Int(c % 24)
  expect search_all(input, bestseller_size, criteria)
    == compare_everyone(input, bestseller_size, criteria)
}

test "the search finds what comparing everyone does, when there are many pairs" {
  input = samples.records_of(samples.crowded_shop(7, 500, 20))
  criteria = Criteria { window: each(8, 30), min_shared: each(2, 3, 5) }
  expected = compare_everyone(input, 18, criteria)
  expect expected.size > 20 and search_all(input, 18, criteria) == expected
}

test "marks from earlier searches change nothing, even after they've run out" {
  timeline = Timeline.new(samples.records_of(samples.crowded_shop(7, 150, 20)), 18)
  index = Index.new(timeline, timeline.real, Criteria { window: 8, min_shared: 3 })
  var reused = Search.new(index), rng = random.new(1), candidate_count = 0
  for _ in 0..600 {
    reviewer = rng.below(index.owners.size)
    var fresh = Search.new(index)
    fresh.find_candidates(index, reviewer)
    reused.find_candidates(index, reviewer)
    expect reused.candidates == fresh.candidates
    candidate_count += fresh.candidates.size
  }

  expect candidate_count > 100
}

import random
import ./bars { Level, level_count }
import ./codes { Code, no_code }
import ./plain { Rules, Scored }
import ./records { Records }
import ./samples { Row, criteria_of, day, hour, timeline_of }
import ./scoreboard { Pair }
import ./slots { Owner }

fn endless_budget(timeline: Timeline) -> Budget { Budget { timeline, window: 1, steps: 1 << 60 } }

fn pair_of(counts: Map<Text, Int>, scored: Scored) -> Pair {
  owners = [scored.first, scored.second]
    .map(name => Owner { rank: 0, start: 0, count: u32(counts.get(name) else 0) })
    .sorted_by(owner => owner.count)
  Pair { busier: owners[1], quieter: owners[0], score: scored.score, period: 0 }
}

// The shops here have one period. Its bars may have been set by different pairs, and still be
// equal.
fn all_bars_of(board: Scoreboard) -> List<Int> {
  count = level_count
  List.filled_by(count * count, i => board.bars.get(0, Level(i / count), Level(i % count)))
}

// About one in `sample` of the pairs sets the bars. Returns how many pairs beat those.
fn expect_plain_pairs(rows: [Row], rules: Rules, max_codes: Code, sample: Int) -> Size {
  shop = plain.Shop.new(rows, rules.bestseller_size, rules.catalog)
  var counts = Map<Text, Int>(), rng = random.new(sample)
  for row in shop.reviews { counts.increment(row.reviewer) }

  input = samples.records_of(rows)
  (timeline, criteria) = (timeline_of(input, rules, max_codes), criteria_of(rules))
  all = shop.scores(rules)
  var some_bars = Scoreboard.new(timeline, is_real: false), all_bars = copy some_bars
  for scored in all {
    all_bars.add(pair_of(counts, scored))
    if rng.below(sample) == 0 { some_bars.add(pair_of(counts, scored)) }
  }

  some_bars.bars.update_middle()
  var shuffled = copy some_bars, real = Scoreboard { bars: some_bars.bars, is_real: true }
  var history = copy timeline.real, budget = endless_budget(timeline)
  expect run(timeline, edit history, criteria, edit budget, edit shuffled)
  history = copy timeline.real
  expect run(timeline, edit history, criteria, edit budget, edit real)
  expect all_bars_of(shuffled) == all_bars_of(all_bars)

  found = kept_in(real, input, timeline)
  expect found == all.filter(scored => scored.score > some_bars.bar_of(pair_of(counts, scored)))
  found.size
}

test "the search finds every pair that beats its bar" (
  seed: u32,
  size: u8,
  settings: (u8, u8, u8),
  codes: u8,
  sample: u8,
) {
  (a, b, c) = settings
  rules = Rules { window: 1 + a % 24, min_shared: 2 + b % 4, bestseller_size: 25 - Int(c % 24) }
  rows = if seed % 2 == 0 {
    samples.crowded_shop(seed, size, 20)
  } else {
    samples.lopsided_shop(seed, 2 * Int(size), 20)
  }

  catalog = each([], samples.random_catalog(seed, rows))
  _ = expect_plain_pairs(rows, Rules { ..rules, catalog }, 1 + u16(codes), 1 + Int(sample))
}

test "the search finds them when a product's reviewers fill several blocks" {
  set_time_limit(120s)
  var rng = random.new(1)
  rows = List.filled_by(1200, _ => Row {
    reviewer: "r{rng.below(1 + rng.below(500))}",
    product: "p{rng.below(8)}",
    time: rng.below(100),
  })

  rules = Rules { window: 60, min_shared: each(2, 3), bestseller_size: 999 }
  expect expect_plain_pairs(rows, rules, each(no_code, 3), each(300, 1 << 40)) > 0
}

test "the search gives up if reviews are too spread out for it" {
  rows =
    List.filled_by(40 * 20, i => Row { reviewer: "r{i / 20}", product: "p{i % 20}", time: i * day })
  timeline = Timeline.new(samples.records_of(rows + samples.ring("a", 99, ["other"])), 999)
  criteria = Criteria { window: day, min_shared: 3 }
  var history = copy timeline.real, budget = Budget.new(timeline, criteria)
  var board = Scoreboard.new(timeline, is_real: true)
  expect not run(timeline, edit history, criteria, edit budget, edit board)
}

// The steps are only rough, so the seeds are fixed.
test "a search never goes the way that takes twice the steps of the other" {
  set_time_limit(120s)
  var rng = random.new(each(0..16))
  timeline = Timeline.new(samples.records_of(samples.busy_shop(edit rng)), Int.max_value())
  criteria = Criteria { window: rng.between(6, 100) * hour, min_shared: 3 }
  var endless = endless_budget(timeline), budget = Budget.new(timeline, criteria)
  expect finishes(timeline, criteria, edit endless)
  by_codes = endless_budget(timeline).steps - endless.steps
  (marks, scored) = search_by_crowds.work_done(timeline, criteria)
  by_crowds = index_steps * timeline.products.size + marks + scan.settle_steps * scored

  taken = if finishes(timeline, criteria, edit budget) { by_codes } else { by_crowds }
  expect taken < 2 * min(by_codes, by_crowds)
}

test "a search that's on course to run out of steps gives up early" {
  timeline = Timeline.new(samples.records_of([]), 1)
  var early = Budget { timeline, window: 1, steps: 0, meetings: 1000 }, late = copy early
  expect not early.spend(500 * meeting_steps, percent_done: 10)
  expect late.spend(500 * meeting_steps, percent_done: 50)
  expect not late.spend(501 * meeting_steps, percent_done: 99)
}

// Searches as the first shuffle does, with no bars.
fn finishes(timeline: Timeline, criteria: Criteria, edit budget: Budget) -> Bool {
  var history = copy timeline.real, board = Scoreboard.new(timeline, is_real: false)
  run(timeline, edit history, criteria, edit budget, edit board)
}

// At one time and with a code each, products are worth just what the limits say. So a limit that's
// a point too low would lose one of these pairs.
test "a pair is found if it beats its bar by one point" (seed: u32, size: u8, extra: u8) {
  rows = samples.crowded_shop(seed, size, 1)
  catalog = each([], samples.random_catalog(seed, rows))
  rules = Rules { window: 1, min_shared: 2 + extra % 3, bestseller_size: 99, catalog }
  shop = plain.Shop.new(rows, rules.bestseller_size, catalog)
  var rng = random.new(seed)
  input = samples.records_of(rows)
  (timeline, criteria) = (timeline_of(input, rules), criteria_of(rules))
  all = shop.scores(rules)
  for chosen in rng.sample(all, min(all.size, 4)) {
    var rival = Scoreboard.new(timeline, is_real: false)
    anyone = Owner { rank: 0, start: 0, count: 1 }
    rival.add(Pair { busier: anyone, quieter: anyone, score: chosen.score - 1, period: 0 })
    rival.bars.update_middle()

    var board = Scoreboard { bars: rival.bars, is_real: true }
    var history = copy timeline.real, budget = endless_budget(timeline)
    expect run(timeline, edit history, criteria, edit budget, edit board)
    expect kept_in(board, input, timeline) == all.filter(scored => scored.score >= chosen.score)
  }
}

fn kept_in(board: Scoreboard, input: Records, timeline: Timeline) -> List<Scored> {
  var found = samples.named(board.kept, input, timeline)
  found.dedup()
  found
}

test "the search by crowds finishes what the one by codes has begun, wherever its budget runs out" {
  rows = samples.crowded_shop(7, 200, 20)
  input = samples.records_of(rows)
  rules = Rules { window: 8, min_shared: 3, bestseller_size: 99 }
  (timeline, criteria) = (timeline_of(input, rules, each(no_code, 9)), criteria_of(rules))
  all = plain.Shop.new(rows, rules.bestseller_size).scores(rules)
  blank = Scoreboard.new(timeline, is_real: each(false, true))
  var whole = copy blank, steps = 100, part_done_count = 0
  search_by_crowds.run(timeline, timeline.real, criteria, edit whole)

  limits = Limits { first_shortlist_size: 1, max_shortlist_size: 4 }
  loop {
    var board = copy blank, history = copy timeline.real
    var budget = Budget { timeline, window: 8, steps, meetings: 0 }
    is_done = run(timeline, edit history, criteria, edit budget, edit board, limits)
    if not is_done {
      part_done_count += Int(board != blank)
      search_by_crowds.run(timeline, history, criteria, edit board)
    }

    expect all_bars_of(board) == all_bars_of(whole)
    expect kept_in(board, input, timeline) == if blank.is_real { all } else { [] }
    if is_done { break }
    steps *= 2
  }

  expect part_done_count >= 3
}

// Returns the pairs that it finds, or none if it gives up although it has steps left.
fn search_to_the_limit(rows: [Row], limits: Limits = Limits {}) -> List<Scored>? {
  input = samples.records_of(rows + [Row { reviewer: "other", product: "other", time: 0 }])
  timeline = Timeline.new(input, Int.max_value())
  var history = copy timeline.real, budget = endless_budget(timeline)
  var board = Scoreboard.new(timeline, is_real: true)
  criteria = Criteria { window: day, min_shared: 2 }
  if not run(timeline, edit history, criteria, edit budget, edit board, limits) { return none }
  kept_in(board, input, timeline)
}

test "the search gives up just past its limit on a reviewer's count, or on a code's prefixes" {
  limits = Limits { max_count: 5 }
  expect search_to_the_limit(samples.ring("a", 2, samples.items(0, 5)), limits)?.size == 1
  expect search_to_the_limit(samples.ring("a", 2, samples.items(0, 6)), limits) is none
  expect search_to_the_limit(samples.ring("a", 5, samples.items(0, 2)), limits)?.size == 10
  expect search_to_the_limit(samples.ring("a", 6, samples.items(0, 2)), limits) is none
}

test "the search finds a pair at the very end of someone's 65,535 reviews" {
  set_time_limit(120s)

  // Every product has two reviews, so the codes go by name, and the pair's are the last.
  collected = samples.items(0, 65_533).flat_map(product => [
    Row { reviewer: "a0", product, time: 0 },
    Row { reviewer: "fan of {product}", product, time: 0 },
  ])
  expect search_to_the_limit(collected + samples.ring("a", 2, ["last1", "last2"]))
    == [Scored { first: "a0", second: "a1", score: 2978 }].list()
}

test "the search gives up if someone has 65,536 reviews" {
  set_time_limit(120s)
  expect search_to_the_limit(samples.ring("a", 1, samples.items(0, 65_536))) is none
}

test "the search gives up if 65,536 prefixes lead up to one code" {
  set_time_limit(120s)
  others = List.filled_by(999, i => Row { reviewer: "b{i}", product: "other", time: 0 })
  expect search_to_the_limit(samples.ring("a", 65_536, samples.items(0, 2)) + others) is none
}

import random
import ./codes { Code, no_code }
import ./pairs { Bars, Pair }
import ./plain { Rules, Scored }
import ./samples { Row, day }
import ./slots { Owner }

fn endless_budget(timeline: Timeline) -> Budget { Budget { timeline, window: 1, steps: 1 << 60 } }

fn pair_of(counts: Map<Text, Int>, scored: Scored) -> Pair {
  owners = [scored.first, scored.second]
    .map(name => Owner { rank: 0, start: 0, count: u32(counts.get(name) else 0) })
    .sorted_by(owner => owner.count)
  Pair { busier: owners[1], quieter: owners[0], score: scored.score }
}

// About one in `sample` of the pairs sets the bars. Returns how many pairs beat those.
fn expect_plain_pairs(rows: [Row], rules: Rules, max_codes: Code, sample: Int) -> Size {
  plain_history = plain.History.new(rows, rules.bestseller_size)
  var counts = Map<Text, Int>(), rng = random.new(sample)
  for row in plain_history.reviews { counts.increment(row.reviewer) }

  all = plain_history.scores(rules)
  var some_bars = Scoreboard { bars: Bars.new(), is_real: false }, all_bars = copy some_bars
  for scored in all {
    all_bars.add(pair_of(counts, scored))
    if rng.below(sample) == 0 { some_bars.add(pair_of(counts, scored)) }
  }

  input = samples.records_of(rows)
  timeline = Timeline.new(input, rules.bestseller_size, max_codes)
  criteria = Criteria { window: rules.window, min_shared: rules.min_shared }
  var shuffled = copy some_bars, real = Scoreboard { bars: some_bars.bars, is_real: true }
  var history = copy timeline.real, budget = endless_budget(timeline)
  expect search(timeline, edit history, criteria, edit budget, edit shuffled)
  expect search(timeline, edit history, criteria, edit budget, edit real)
  expect shuffled.bars == all_bars.bars

  var found = samples.named(real.kept, input, timeline)
  found.dedup()
  expect found == all.filter(scored => scored.score > some_bars.bars.of(pair_of(counts, scored)))
  found.size
}

test "the search finds every pair that beats its bar" (
  seed: u32,
  size: u8,
  settings: (u8, u8, u8),
  codes: u8,
  sample: u8,
) {
  (a, b, c) = settings
  rules = Rules { window: 1 + a % 24, min_shared: 2 + b % 4, bestseller_size: 25 - Int(c % 24) }
  rows = if seed % 2 == 0 {
    samples.crowded_shop(seed, size, 20)
  } else {
    samples.lopsided_shop(seed, 2 * Int(size), 20)
  }

  _ = expect_plain_pairs(rows, rules, 1 + u16(codes), 1 + Int(sample))
}

test "the search finds them when a product's reviewers fill several blocks" {
  set_time_limit(120s)
  var rng = random.new(1)
  rows = List.filled_by(1200, _ => Row {
    reviewer: "r{rng.below(1 + rng.below(500))}",
    product: "p{rng.below(8)}",
    time: rng.below(100),
  })

  rules = Rules { window: 60, min_shared: each(2, 3), bestseller_size: 999 }
  expect expect_plain_pairs(rows, rules, each(no_code, 3), each(300, 1 << 40)) > 0
}

test "the search gives up if reviews are too spread out for it" {
  rows =
    List.filled_by(40 * 20, i => Row { reviewer: "r{i / 20}", product: "p{i % 20}", time: i * day })
  timeline = Timeline.new(samples.records_of(rows + samples.ring("a", 99, ["other"])), 999)
  criteria = Criteria { window: day, min_shared: 3 }
  var history = copy timeline.real, budget = Budget.new(timeline, criteria)
  var board = Scoreboard { bars: Bars.new(), is_real: true }
  expect not search(timeline, edit history, criteria, edit budget, edit board)
}

import random
import ./codes { no_code }
import ./samples

test "what earlier scans saw changes nothing, even after their places have run out" {
  timeline = Timeline.new(samples.records_of([]), 1)
  prefixes = [Prefix { start: 0, size: 3, level: 2 }, Prefix { start: 3, size: 2, level: 2 }]
  run_codes: List<Code> = [1, 2, 3, 2, 4] + List.filled(row_size, no_code)
  var scan = Scan.new(timeline, 2)
  scan.base = u32.max_value() - each(5, 6, 7, 8, 9, 10, 11)
  for _ in 0..4 {
    scan.find_repeats(run_codes, prefixes, 2)
    expect scan.repeats == [Repeat { at: 3, earlier: 1, owner: 1, earlier_owner: 0 }]
  }
}

const rarities: [u16] = [1, 1, 2, 3, 5, 5, 8, 9, 9, 13]

// The even codes are in one category, and the odd ones in another.
const by_parity: List<Discount> = List.filled_by(rarities.size, code => {
  Discount { category: u32(code % 2), points: rarities[code] / 2 }
})

// Scans prefixes that are a whole run each, and are all at one level.
fn scan_of(runs: [List<Code>], min_shared: MinShared) -> (Scan, List<Prefix>) {
  var scan = Scan {
    rarities,
    discounts: by_parity,
    min_shared,
    last_seen: List.filled(code_count, u32(0)),
  }

  var run_codes = List<Code>(), prefixes = List<Prefix>()
  for run in runs {
    prefixes.push(Prefix { start: u32(run_codes.size), size: u16(run.size), level: 1 })
    run_codes.extend(run)
  }

  scan.find_repeats(run_codes + List.filled(row_size, no_code), prefixes, u16(runs.size))
  (scan, prefixes)
}

fn bars_of(score: Int) -> Bars {
  var bars = Bars.new()
  bars.raise(1, 1, score)
  bars
}

// This covers what the claim on `list_pairs` takes as given: the repeats' order, and `partners`.
test "just the prefixes that share enough are listed" (seed: u32, size: u8, bar: u8, extra: u8) {
  var rng = random.new(seed), shortlist = Shortlist.new(), expected = Shortlist.new()
  all_codes = List.filled_by(rarities.size, i => Code(i))
  runs = List.filled_by(2 + size % 140, _ => rng.sample(all_codes, rng.between(1, 5)).sorted())
  min_shared = 2 + Int(extra % 3)
  lead = Discount { category: 1, points: each(0, 3) }
  var (scan, prefixes) = scan_of(runs, min_shared)
  for i in 1..scan.repeats.size {
    (a, b) = (scan.repeats[i - 1], scan.repeats[i])
    expect a.at < b.at and (a.owner, scan.codes[a.at]) < (b.owner, scan.codes[b.at])
  }

  for block in 0..runs.size by block_size {
    _ = scan.list_pairs(prefixes, block, 13, lead, bars_of(13 + bar % 24), edit shortlist)
  }

  for second in 0..runs.size {
    for first in 0..second {
      shared = runs[first].filter(code => runs[second].has(code))
      lost =
        shared.filter(code => code % 2 == 1).sum(code => Int(min(rarities[code] / 2, lead.points)))
      if shared.size + 1 >= min_shared
          and shared.sum(code => Int(rarities[code])) - lost > bar % 24 {
        expected.add(prefixes[first].start, prefixes[second].start)
      }
    }
  }

  expect shortlist.packed.sorted() == expected.packed.sorted()
}

test "the last of 65,535 prefixes meets the first, and the one before it" {
  var runs = List.filled_by(65_535, i => [Code(i % 4)].list()), shortlist = Shortlist.new()
  for i in [0, 65_533, 65_534] { runs[i] = [8, 9] }
  var (scan, prefixes) = scan_of(runs, 3)
  for block in [0, 65_536 - block_size] {
    _ = scan.list_pairs(prefixes, block, 13, Discount {}, bars_of(13 + 9 + 13 - 1), edit shortlist)
  }

  var expected = Shortlist.new()
  for (first, second) in [(0, 65_533), (0, 65_534), (65_533, 65_534)] {
    expected.add(prefixes[first].start, prefixes[second].start)
  }

  expect shortlist.packed.sorted() == expected.packed
}

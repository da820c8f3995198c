import ./codes { no_code }
import ./samples

test "what earlier scans saw changes nothing, even after their places have run out" {
  timeline = Timeline.new(samples.records_of([]), 1)
  prefixes = [Prefix { start: 0, size: 3, level: 2 }, Prefix { start: 3, size: 2, level: 2 }]
  run_codes: List<Code> = [1, 2, 3, 2, 4] + List.filled(row_size, no_code)
  var scan = Scan.new(timeline, 2)
  scan.base = u32.max_value() - each(5, 6, 7, 8, 9, 10, 11)
  for _ in 0..4 {
    scan.find_repeats(run_codes, prefixes, 2)
    expect scan.repeats == [Repeat { at: 3, earlier: 1, owner: 1, earlier_owner: 0 }]
  }
}

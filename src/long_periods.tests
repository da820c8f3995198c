import ./samples { Row, day, reviews_in }
import ./timeline { History, Timeline }

test "reviewers keep their times if a period spans two days, and otherwise products do" {
  span = each(2 * day - 1, 2 * day)
  input = samples.records_of([
    Row { reviewer: "ann", product: "hat", time: 0 },
    Row { reviewer: "bob", product: "mug", time: span },
  ])
  timeline = Timeline.new(input, 9)
  swapped = History { ..timeline.real, slots: timeline.real.slots.reversed() }
  (anns, bobs) = if span == 2 * day { (0, span) } else { (span, 0) }
  expect reviews_in(input, timeline, swapped) == [("ann", "mug", anns), ("bob", "hat", bobs)]
}

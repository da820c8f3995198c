test "bestsellers are left out, and the busiest reviewer comes first" {
  input = records.parse("""
    reviewer,product,time,rating
    ann,hit,1,5
    bob,hit,2,5
    cat,hit,3,5
    dan,hit,4,5
    bob,mug,20,5
    cat,mug,10,5
    cat,pen,30,5
    """)
  timeline = Timeline.new(input, 3)
  expect timeline.rarities == [0, 100, 200]
  expect timeline.products == [1, 1, 2] and timeline.times == [10, 20, 30]
  expect timeline.real.slots.map(slot => timeline.layout.owner(slot).rank) == [0, 1, 0]
  expect timeline.real.slots.map(slot => timeline.real.codes[slot]) == [0, 0, 1]
  expect timeline.reviewers == [2, 1]
  expect timeline.layout.classes.map(class => (class.count, class.size)) == [(2, 1), (1, 1)]
}

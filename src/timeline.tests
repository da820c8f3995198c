test "bestsellers are left out, and the busiest reviewer comes first" {
  input = records.parse("""
    reviewer,product,time,rating
    ann,hit,1,5
    bob,hit,2,5
    cat,hit,3,5
    dan,hit,4,5
    bob,mug,20,5
    cat,mug,10,5
    cat,pen,30,5
    """)
  timeline = Timeline.new(input, 3)
  expect timeline.rarities == [0, 100, 200]
  expect timeline.products == [1, 1, 2] and timeline.product_starts == [0, 0, 2, 3]
  expect timeline.times == [10, 20, 30]
  expect timeline.authors == [0, 1, 0]
  expect timeline.reviewers == [2, 1] and timeline.review_counts == [2, 1]
}

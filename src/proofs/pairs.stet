// What the claims about a pair's score look up. A position that's out of range would make the code
// panic, so its value here doesn't matter.
part of pairs

// What a product is worth without a catalog. This repeats the code's lookups on purpose.
spec fn Comparison.points_by_rule(self, shared: Match) -> Int {
  claim 0 <= result <= @lists.rarity(@quieter, @timeline, shared.left)

  left_time = @lists.time(@quieter, @timeline, shared.left)
  gap = (left_time - @lists.time(@busier, @timeline, shared.right)).abs()
  @lists.rarity(@quieter, @timeline, shared.left) * max(@window - gap, 0) / @window
}

spec fn ReviewLists.position(self, list: Size, at: Int) -> Int { (@starts.get(list) else 0) + at }

spec fn ReviewLists.product(self, list: Size, at: Int) -> Int {
  @products.get(@position(list, at)) else 0
}

spec fn ReviewLists.rarity(self, list: Size, timeline: Timeline, at: Int) -> Int {
  claim result >= 0

  product = @products.get(@position(list, at)) else return 0
  timeline.rarities.get(product) else 0
}

spec fn ReviewLists.time(self, list: Size, timeline: Timeline, at: Int) -> Int {
  place = @places.get(@position(list, at)) else return 0
  timeline.times.values.get(timeline.times.firsts.rank(Int(place) + 1) - 1) else 0
}

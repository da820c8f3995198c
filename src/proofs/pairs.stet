// What the claims about a pair's score look up. A place that's out of range would make the code
// panic, so its value here doesn't matter.
part of pairs

spec fn ReviewLists.place(self, list: Size, at: Int) -> Int { (@starts.get(list) else 0) + at }

spec fn ReviewLists.product(self, list: Size, at: Int) -> Int {
  @products.get(@place(list, at)) else 0
}

spec fn ReviewLists.rarity(self, list: Size, timeline: Timeline, at: Int) -> Int {
  claim result >= 0

  product = @products.get(@place(list, at)) else return 0
  timeline.rarities.get(product) else 0
}

spec fn ReviewLists.time(self, list: Size, timeline: Timeline, at: Int) -> Int {
  review = @reviews.get(@place(list, at)) else return 0
  timeline.times.values.get(timeline.times.firsts.rank(review + 1) - 1) else 0
}

// How a product's rating would change without the groups' reviews.
import ./records { Review }

pub type Average = Decimal(2)

pub data Tally { reviews: Int = 0, stars: Int = 0 }

fn Tally.add(edit self, review: Review) {
  @reviews += 1
  @stars += review.stars
}

// Halves round up. With no reviews, there's no rating.
pub fn Tally.average(self) -> Average? {
  require @reviews >= 0, @stars >= 0
  claim (result is none) == (@reviews == 0)

  // It's within half a hundredth of the exact average.
  claim if result is some(average) {
    (2 * (average.units * @reviews - 100 * @stars)).abs() <= @reviews
  }

  if @reviews == 0 { return none }
  Average.units((200 * @stars + @reviews) / (2 * @reviews))
}

// One product's reviews, split by the group that wrote them.
pub type Split {
  pub readonly all: Tally = Tally {},
  pub readonly outside_groups: Tally = Tally {},
  pub readonly by_group: Map<u32, Tally> = Map(),
}

pub fn Split.without(self, group: u32) -> Tally {
  removed = @by_group.get(group) else Tally {}
  Tally { reviews: @all.reviews - removed.reviews, stars: @all.stars - removed.stars }
}

// `group_of` has an item for each reviewer. It takes one pass however many groups there are, since
// a bestseller may have a million reviews, and some from every group.
pub fn split(reviews: [Review], group_of: [u32?]) -> Split {
  require every review in reviews { review.reviewer < group_of.size }
  claim result.all.reviews == reviews.size
    and result.all.stars == reviews.sum(review => Int(review.stars))
  claim result.outside_groups.reviews == reviews.count(review => group_of[review.reviewer] is none)
  claim result.outside_groups.stars
    == reviews.sum(review => if group_of[review.reviewer] is none { Int(review.stars) } else { 0 })
  claim every group: u32 {
    result.without(group).reviews == reviews.count(review => group_of[review.reviewer] != group)
      and result.without(group).stars
        == reviews.sum(review => if group_of[review.reviewer] != group {
          Int(review.stars)
        } else {
          0
        })
  }

  var totals = Split {}
  for review in reviews {
    totals.all.add(review)
    if group_of[review.reviewer] is some(group) {
      totals.by_group.get_or_insert(group, Tally {}).add(review)
    } else {
      totals.outside_groups.add(review)
    }
  }

  totals
}

// How a product's rating would change without the groups' reviews.
import ./records { Review }

pub type Average = Decimal(2)

pub data Tally { reviews: Int = 0, stars: Int = 0 }

fn Tally.add(edit self, review: Review) {
  @reviews += 1
  @stars += review.stars
}

// Halves round up. With no reviews, there's no rating.
pub fn Tally.average(self) -> Average? {
  if @reviews == 0 { return none }
  Average.units((200 * @stars + @reviews) / (2 * @reviews))
}

// One product's reviews, split by the group that wrote them.
pub type Split {
  pub readonly all: Tally = Tally {},
  pub readonly outside_groups: Tally = Tally {},
  pub readonly by_group: Map<u32, Tally> = Map(),
}

pub fn Split.without(self, group: u32) -> Tally {
  removed = @by_group.get(group) else Tally {}
  Tally { reviews: @all.reviews - removed.reviews, stars: @all.stars - removed.stars }
}

// `group_of` has an item for each reviewer. It takes one pass however many groups there are, since
// a bestseller may have a million reviews, and some from every group.
pub fn split(reviews: [Review], group_of: [u32?]) -> Split {
  var totals = Split {}
  for review in reviews {
    totals.all.add(review)
    if group_of[review.reviewer] is some(group) {
      totals.by_group.get_or_insert(group, Tally {}).add(review)
    } else {
      totals.outside_groups.add(review)
    }
  }

  totals
}

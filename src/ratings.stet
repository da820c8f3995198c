// How a product's rating would change without the groups' reviews.
import ./records { Review }

pub type Average = Decimal(2)

pub data Tally { reviews: Int = 0, stars: Int = 0 }

fn Tally.add(edit self, review: Review) {
  @reviews += 1
  @stars += review.stars
}

// Halves round up. With no reviews, there's no rating.
pub fn Tally.average(self) -> Average? {
  require @reviews >= 0, @stars >= 0
  claim (result is none) == (@reviews == 0)

  // It's within half a hundredth of the exact average.
  claim if result is some(average) {
    (2 * (average.units * @reviews - 100 * @stars)).abs() <= @reviews
  }

  if @reviews == 0 { return none }
  Average.units((200 * @stars + @reviews) / (2 * @reviews))
}

// One product's reviews, split by the group that wrote them.
pub type Split {
  pub readonly all: Tally,
  pub readonly outside_groups: Tally,
  pub readonly by_group: Map<u32, Tally> = Map(),
}

pub fn Split.without(self, group: u32) -> Tally {
  removed = @by_group.get(group) else Tally {}
  Tally { reviews: @all.reviews - removed.reviews, stars: @all.stars - removed.stars }
}

// A bestseller may have a million reviews, so this only goes through those that members wrote.
// `group_of` has an item for each reviewer.
pub fn split(all: Tally, by_members: [Review], group_of: [u32?]) -> Split {
  require every review in by_members { review.reviewer < group_of.size }
  claim result.all == all
  claim result.outside_groups.reviews
    == all.reviews - by_members.count(review => group_of[review.reviewer] is not none)
  claim result.outside_groups.stars
    == all.stars - by_members.sum(review => if group_of[review.reviewer] is none {
      0
    } else {
      Int(review.stars)
    })

  claim every group: u32 {
    result.without(group).reviews
        == all.reviews - by_members.count(review => group_of[review.reviewer] == group)
      and result.without(group).stars
        == all.stars - by_members.sum(review => if group_of[review.reviewer] == group {
          Int(review.stars)
        } else {
          0
        })
  }

  var totals = Split { all, outside_groups: all }
  for i, review in by_members {
    invariant every group: u32 {
      (totals.by_group.get(group) else Tally {}).reviews
          == by_members[..i].count(done => group_of[done.reviewer] == group)
        and (totals.by_group.get(group) else Tally {}).stars
          == by_members[..i].sum(done => if group_of[done.reviewer] == group {
            Int(done.stars)
          } else {
            0
          })
    }

    if group_of[review.reviewer] is some(group) {
      totals.by_group.get_or_insert(group, Tally {}).add(review)
      totals.outside_groups.reviews -= 1
      totals.outside_groups.stars -= review.stars
    }
  }

  totals
}

// If `all` is the tally of a product's reviews, what a split leaves is exactly what others wrote.
pub proof fn split_leaves_the_others(all: Tally, reviews: [Review], group_of: [u32?], group: u32) {
  require every review in reviews { review.reviewer < group_of.size }
  require reviews.size <= Size.max_items()
  require all.reviews == reviews.size, all.stars == reviews.sum(review => Int(review.stars))

  spec totals =
    split(all, reviews.filter(review => group_of[review.reviewer] is not none), group_of)
  claim totals.outside_groups.reviews == reviews.count(review => group_of[review.reviewer] is none)
  claim totals.outside_groups.stars
    == reviews.sum(review => if group_of[review.reviewer] is none { Int(review.stars) } else { 0 })
  claim totals.without(group).reviews == reviews.count(review => group_of[review.reviewer] != group)
  claim totals.without(group).stars
    == reviews.sum(review => if group_of[review.reviewer] != group { Int(review.stars) } else { 0 })

  stars_add_up(reviews, group_of, group)
}

proof fn stars_add_up(reviews: [Review], group_of: [u32?], group: u32) {
  require every review in reviews { review.reviewer < group_of.size }
  claim reviews.sum(review => Int(review.stars))
    == reviews.sum(review => if group_of[review.reviewer] != group { Int(review.stars) } else { 0 })
      + reviews
        .filter(review => group_of[review.reviewer] is not none)
        .sum(review => if group_of[review.reviewer] == group { Int(review.stars) } else { 0 })

  if reviews.size > 0 { stars_add_up(reviews[..reviews.size - 1], group_of, group) }
}

// Says when a review was written, in a real or a shuffled history.
//
// A shuffle swaps authors, so a product usually keeps the times of its reviews. But people review
// in sittings, and scattering those over a *long* period would put shuffled pairs further apart
// than strangers who came on the same day. So there the time goes with the author, and in effect
// it's the products that are swapped.
import ./ordering { Times }
import ./periods { min_period_seconds }

const min_long_seconds = 2 * min_period_seconds

// The number of the real review whose time a history's review has. Pairs are only scored by these,
// so a search that passed on its reviews without asking `place_in_time` wouldn't compile.
pub type PlaceInTime = distinct u32

// For each slot of a long period, this has the review that really has it. It ends at the last of
// those.
pub type LongPeriods { real_reviews: List<u32?> }

// `real_slots` has each review's slot in the real history.
pub spec fn LongPeriods.fit(self, real_slots: [u32]) -> Bool {
  every slot, known in @real_reviews {
    if known is some(review) { review < real_slots.size and real_slots[review] == slot }
  }
}

pub fn LongPeriods.new(real_slots: [u32], times: Times, period_ends: [Size]) -> LongPeriods {
  claim result.fit(real_slots)

  var real_reviews = List<u32?>(), start: Size = 0
  for end in period_ends {
    is_long = start < end and times.of(end - 1) - times.of(start) >= min_long_seconds
    if is_long {
      for review in start..end {
        real_reviews.grow_to(Int(real_slots[review]) + 1, none)
        real_reviews[real_slots[review]] = u32(review)
      }
    }

    start = end
  }

  LongPeriods { real_reviews }
}

// Where `review` is in time, in a history that gives it `slot`.
pub inline fn LongPeriods.place_in_time(self, review: u32, slot: u32) -> PlaceInTime {
  claim every real_slots: List<u32> {
    if @fit(real_slots) { u32(result) == review or real_slots.get(u32(result)) == slot }
  }

  PlaceInTime(if slot < @real_reviews.size { @real_reviews[slot] else review } else { review })
}

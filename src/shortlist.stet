// Scores a list of pairs exactly. A history only says who wrote each review, and not the reverse,
// so one pass over it finds the reviews of everyone who's listed.
import sorted/numbers
import ./long_periods { PlaceInTime }
import ./pairs { Criteria, ReviewLists, Scratch }
import ./places
import ./ranked { Bits, Ranked }
import ./scoreboard { Scoreboard }
import ./slots { Owner }
import ./timeline { Timeline }

// Each pair is the start of the busier reviewer's run of slots, above that of the quieter one's.
pub type Shortlist { pub readonly packed: List<u64> }

pub fn Shortlist.new() -> Shortlist { Shortlist { packed: [] } }

pub fn Shortlist.size(self) -> Size { @packed.size }

pub spec fn Shortlist.has(self, busier_start: u32, quieter_start: u32) -> Bool {
  @packed.has((u64(busier_start) << 32) | quieter_start)
}

pub spec fn Shortlist.has_all(self, other: Shortlist) -> Bool { other.packed.is_prefix_of(@packed) }

pub fn Shortlist.add(edit self, busier_start: u32, quieter_start: u32) {
  claim @has(busier_start, quieter_start) and @has_all(old self)

  @packed.push((u64(busier_start) << 32) | quieter_start)
}

// Adds the pairs that have a score to `board`, and empties the list. `slots` are a history's.
pub fn Shortlist.settle(
  edit self,
  timeline: Timeline,
  slots: [u32],
  criteria: Criteria,
  edit board: Scoreboard,
) {
  claim board.follows(old board)

  if @packed.is_empty() { return }
  numbers.sort_u64s(edit @packed)
  @packed.dedup()

  var starts = Bits.new(timeline.layout.slot_count)
  for pair in @packed {
    starts.add(u32(pair >> 32))
    starts.add(u32.wrap(pair))
  }

  owners = starts.members().map(start => timeline.layout.owner(start))
  lists = review_lists(timeline, slots, owners)
  listed = Ranked.new(starts)
  numbered = @packed.map(pair => {
    (u32(listed.count_below(u32(pair >> 32))), u32(listed.count_below(u32.wrap(pair))))
  })

  // The pairs are in order of the busier reviewer, so it's the quieter one's list that's far away.
  var scratch = Scratch {}
  for i, (busier, quieter) in numbered {
    if numbered.get(i + 8) is some((_, later)) {
      lists.starts.prefetch(later)
      owners.prefetch(later)
    }

    if numbered.get(i + 2) is some((_, soon)) {
      for at in lists.starts[soon]..lists.starts[soon + 1] by 16 {
        lists.products.prefetch(at)
        lists.places.prefetch(at)
      }
    }

    lists.score(owners, busier, quieter, timeline, criteria, edit scratch, edit board)
  }

  @packed.clear()
}

// `owners` have to be in order.
simd fn review_lists(timeline: Timeline, slots: [u32], owners: [Owner]) -> ReviewLists {
  var owned = Bits.new(timeline.layout.slot_count), starts: List<u32> = [0]
  for i, owner in owners {
    for slot in owner.start..owner.start + owner.count { owned.add(slot) }
    starts.push(starts[i] + owner.count)
  }

  wanted = Ranked.new(owned)
  var keys = List.filled(starts[owners.size], u64(0)), found = [u32(0); 1024 + places.slack]
  for first in 0..slots.size by 1024 {
    count = wanted.bits.find_members(slots[first..min(first + 1024, slots.size)], edit found)
    for i in found[..count] {
      review = first + i
      timeline.products.prefetch(review + 1024)
      place = timeline.long_periods.place_in_time(u32(review), slots[review])
      keys[wanted.count_below(slots[review])] = key_of(timeline.products[review], place)
    }
  }

  for i in 0..owners.size { numbers.sort_u64s(edit keys[starts[i]..starts[i + 1]]) }
  ReviewLists {
    starts,
    products: keys.map(key => u32(key >> 32)),
    places: keys.map(key => PlaceInTime(u32.wrap(key))),
  }
}

// Keys sort by product.
inline fn key_of(product: u32, place: PlaceInTime) -> u64 { (u64(product) << 32) | u64(place) }

// Scores a list of pairs exactly. A history only says who wrote each review, and not the reverse,
// so one pass over it finds the reviews of everyone who's listed.
import sorted/numbers
import ./intersect { Match }
import ./pairs { Criteria, Pair, ReviewLists, Scoreboard }
import ./slots { Owner }
import ./timeline { Timeline }

// Each pair is the start of the busier reviewer's run of slots, above that of the quieter one's.
pub type Shortlist { packed: List<u64> }

pub fn Shortlist.new() -> Shortlist { Shortlist { packed: [] } }

pub fn Shortlist.size(self) -> Size { @packed.size }

pub fn Shortlist.add(edit self, busier_start: u32, quieter_start: u32) {
  @packed.push((u64(busier_start) << 32) | quieter_start)
}

// Adds the pairs that have a score to `board`, and empties the list. `slots` are a history's.
pub fn Shortlist.settle(
  edit self,
  timeline: Timeline,
  slots: [u32],
  criteria: Criteria,
  edit board: Scoreboard,
) {
  if @packed.is_empty() { return }
  numbers.sort_u64s(edit @packed)
  @packed.dedup()

  var listed = SlotSet.new(timeline.layout.slot_count())
  for pair in @packed {
    listed.add(u32(pair >> 32))
    listed.add(u32.wrap(pair))
  }

  owners = listed.number().map(start => timeline.layout.owner(start))
  lists = review_lists(timeline, slots, owners)
  var matches = List<Match>()
  for pair in @packed {
    (busier, quieter) = (listed.number_of(u32(pair >> 32)), listed.number_of(u32.wrap(pair)))
    score = lists.score(quieter, busier, timeline.rarities, criteria, edit matches) else continue
    board.add(Pair { busier: owners[busier], quieter: owners[quieter], score })
  }

  @packed.clear()
}

// `owners` have to be in order.
fn review_lists(timeline: Timeline, slots: [u32], owners: [Owner]) -> ReviewLists {
  var wanted = SlotSet.new(timeline.layout.slot_count()), starts: List<u32> = [0]
  for i, owner in owners {
    for slot in owner.start..owner.start + owner.count { wanted.add(slot) }
    starts.push(starts[i] + owner.count)
  }

  // Each key is a product, above the number of the review's time.
  var keys = List.filled(wanted.number().size, u64(0)), time: Size = 0
  for review, slot in slots {
    if wanted.has(slot) {
      while timeline.times.starts[time + 1] <= review { time += 1 }
      keys[wanted.number_of(slot)] = (u64(timeline.products[review]) << 32) | u64(time)
    }
  }

  for i in 0..owners.size { numbers.sort_u64s(edit keys[starts[i]..starts[i + 1]]) }
  ReviewLists {
    starts,
    products: keys.map(key => u32(key >> 32)),
    times: keys.map(key => timeline.times.values[u32.wrap(key)]),
  }
}

// A bit for each slot, and once it's numbered, how many are set before each word.
type SlotSet { words: List<u64>, counts_before: List<u32> = [] }

fn SlotSet.new(slot_count: Size) -> SlotSet {
  SlotSet { words: List.filled(slot_count.ceil_div(64), u64(0)) }
}

fn SlotSet.add(edit self, slot: u32) { @words[slot / 64] |= u64(1) << (slot % 64) }

fn SlotSet.has(self, slot: u32) -> Bool { ((@words[slot / 64] >> (slot % 64)) & 1) == 1 }

// Numbers the slots in order, and returns them.
fn SlotSet.number(edit self) -> List<u32> {
  var members = List<u32>()
  for i, word in @words {
    @counts_before.push(u32(members.size))
    var rest = word
    while rest != 0 {
      members.push(u32(i * 64 + rest.trailing_zeros()))
      rest &= rest - 1
    }
  }

  members
}

fn SlotSet.number_of(self, slot: u32) -> Size {
  before = @words[slot / 64] & ((u64(1) << (slot % 64)) - 1)
  Int(@counts_before[slot / 64]) + before.count_ones()
}

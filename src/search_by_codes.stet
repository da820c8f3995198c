// The main search. It finds the pairs that may beat their bars, going only by their products'
// codes, and then scores those few exactly.
//
// Each pair is found at the rarest product that they share. Everything else that they share is in
// their *prefixes*, which are their codes for more common products. So for each code, we lay its
// reviewers' prefixes end to end, and look for repeats. Those show who shares enough with whom, and
// their rarities, less any discounts, limit the pair's score. Codes don't say which period a pair
// belongs to, so that limit is held against the middle bar, which every pair has to beat.
//
// This takes about the square of each reviewer's count, and ignores time. So it gives up if the
// search by crowds would be quicker, as when the reviews are spread over many windows.
import ./bars { Bars }
import ./pairs { Criteria }
import ./prefixes { Prefixes }
import ./runs
import ./scan { Scan, block_size }
import ./scoreboard { Scoreboard }
import ./search_by_crowds
import ./shortlist { Shortlist }
import ./timeline { History, Timeline }

// Tests ask for lower ones.
pub data Limits {
  // The most reviews that one reviewer may have, and the most prefixes that may lead up to one
  // code. Both are counted in 16 bits.
  max_count: u16 = u16.max_value(),

  // If a search starts with no bars, its first shortlists are short, so that the bars that they
  // raise can rule out later pairs.
  first_shortlist_size: Size = 1 << 13,

  // A pair may be listed at several of the codes that it shares, but is scored once for each list.
  max_shortlist_size: Size = 1 << 23,
}

// Returns false if it gave up. Any pairs that it has added to `board` are still right.
pub fn run(
  timeline: Timeline,
  edit history: History,
  criteria: Criteria,
  edit budget: Budget,
  edit board: Scoreboard,
  limits: Limits = Limits {},
) -> Bool {
  proved require timeline.is_in_step(history.slots, history.codes)
  claim history.slots == old history.slots
  claim board.follows(old board)

  classes = timeline.layout.classes_from(criteria.min_shared)
  if classes.any(class => class.count > limits.max_count) { return false }
  if not budget.spend(classes.sum(class => Int(class.count).pow(2) / 2 * class.size)) {
    return false
  }

  runs.sort(classes, edit history.codes)
  prefixes = Prefixes.new(timeline, history.codes, criteria.min_shared, board.bars.middle)
  var scan = Scan.new(timeline, criteria.min_shared), shortlist = Shortlist.new()
  var shortlist_size = if board.is_real or board.bars.middle != Bars.new() {
    limits.max_shortlist_size
  } else {
    limits.first_shortlist_size
  }

  order = search_order(timeline.codes.rarities.size)
  for done, code in order {
    rarity = timeline.codes.rarities[code]
    (start, end) = (Int(prefixes.starts[code]), Int(prefixes.ends[code]))
    if end - start > limits.max_count { return false }
    if end - start < 2 { continue }

    scan.find_repeats(history.codes, prefixes.all[start..], u16(end - start))
    for block in 0..end - start - 1 by block_size {
      steps = scan.list_pairs(
        prefixes.all[start..end],
        block,
        rarity,
        timeline.discounts[code],
        board.bars.middle,
        edit shortlist,
      )
      if not budget.spend(steps, 100 * done / order.size) { return false }
      if shortlist.size() >= shortlist_size {
        shortlist.settle(timeline, history.slots, criteria, edit board)
        if not board.is_real { board.bars.update_middle() }
        shortlist_size = min(4 * shortlist_size, limits.max_shortlist_size)
      }
    }
  }

  shortlist.settle(timeline, history.slots, criteria, edit board)
  true
}

// The best pairs are mostly found at rare codes, so those come first, and raise the bars early. But
// each scan prefetches for the codes after its own, so they go forward within batches.
fn search_order(code_count: Size) -> List<Size> {
  claim every code in 0..code_count { result.has(code) }

  List.filled_by(code_count, code => Size(code)).sorted_by(code => -(code / 256))
}

// How many more steps a search may take before the one by crowds would have been quicker. `steps`
// starts at what that takes to make its index, and may be overdrawn by what it takes to search it.
pub type Budget { timeline: read Timeline, window: Int, steps: Int, meetings: Int? = none }

// The search by crowds takes about this many steps for each review, just to make its index.
const index_steps = 64

// It takes about this many for each meeting, mostly to score the pairs that meet twice.
const meeting_steps = 8

pub fn Budget.new(timeline: Timeline, criteria: Criteria) -> Budget {
  Budget { timeline, window: criteria.window, steps: index_steps * timeline.products.size }
}

// A quarter of the steps for the meetings are granted at once, since the first codes may take the
// longest. The rest come as the search goes on, so one that's on course to run out gives up early.
fn Budget.spend(edit self, steps: Int, percent_done: Int = 0) -> Bool {
  @steps -= steps
  if @steps >= 0 { return true }

  // Measuring the crowds takes a while, so it's left until the rest has been spent.
  meetings = @meetings else search_by_crowds.total_size(@timeline, @window)
  @meetings = meetings
  @steps + meeting_steps * meetings * (100 + 3 * percent_done) / 400 >= 0
}

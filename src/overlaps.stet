// Finds the pairs that may beat their bars, going only by their products' codes, and then scores
// those few exactly.
//
// Each pair is found at the rarest product that they share. Everything else that they share is in
// their *prefixes*, which are their codes for more common products. So for each code, we lay its
// reviewers' prefixes end to end, and look for repeats. Those show who shares enough with whom, and
// their rarities limit the pair's score.
//
// This takes about the square of each reviewer's count, and ignores time. So it gives up if the
// search by crowds would be quicker, as when the reviews are spread over many windows.
import masks
import cpu/simd512
import ./codes { Code }
import ./crowds
import ./pairs { Bars, Criteria, Level, Scoreboard }
import ./places
import ./runs
import ./shortlist { Shortlist }
import ./slots { row_size }
import ./timeline { History, Timeline }

// The first shortlists are short, so that the bars that they raise can rule out later pairs.
const first_shortlist_size = 1 << 13
const max_shortlist_size = 1 << 20

// Returns false if it gave up. Any pairs that it has added to `board` are still right.
pub fn search(
  timeline: Timeline,
  edit history: History,
  criteria: Criteria,
  edit budget: Budget,
  edit board: Scoreboard,
) -> Bool {
  classes = timeline.layout.classes_from(criteria.min_shared)
  if classes.any(class => class.count > u16.max_value()) { return false }
  if not budget.spend(classes.sum(class => Int(class.count).pow(2) / 2 * class.size)) {
    return false
  }

  runs.sort(classes, edit history.codes)
  prefixes = Prefixes.new(timeline, history.codes, criteria.min_shared, board.bars)
  var scan = Scan.new(timeline, criteria.min_shared), shortlist = Shortlist.new()
  var shortlist_size = if board.is_real { max_shortlist_size } else { first_shortlist_size }
  for code, rarity in timeline.codes.rarities {
    (start, end) = (Int(prefixes.starts[code]), Int(prefixes.ends[code]))
    if end - start > u16.max_value() { return false }
    if end - start < 2 { continue }

    scan.find_repeats(history.codes, prefixes.all[start..], u16(end - start))
    for block in 0..end - start - 1 by block_size {
      steps = scan.list_pairs(prefixes.all[start..end], block, rarity, board.bars, edit shortlist)
      if not budget.spend(steps) { return false }
      if shortlist.size() >= shortlist_size {
        shortlist.settle(timeline, history.slots, criteria, edit board)
        shortlist_size = min(4 * shortlist_size, max_shortlist_size)
      }
    }
  }

  shortlist.settle(timeline, history.slots, criteria, edit board)
  true
}

// How many more steps a search may take before the one by crowds would have been quicker.
pub type Budget { timeline: read Timeline, window: Int, steps: Int, has_crowds: Bool = false }

// The search by crowds takes about this many steps for each review, just to make its index.
const index_steps = 64

pub fn Budget.new(timeline: Timeline, criteria: Criteria) -> Budget {
  Budget { timeline, window: criteria.window, steps: index_steps * timeline.products.size }
}

// Measuring the crowds takes a while, so it's left until the rest has been spent.
fn Budget.spend(edit self, steps: Int) -> Bool {
  @steps -= steps
  if @steps < 0 and not @has_crowds {
    @steps += crowds.total_size(@timeline, @window)
    @has_crowds = true
  }

  @steps >= 0
}

// The first `size` codes of the run that begins at `start`.
data Prefix { start: u32, size: u16, level: Level }

// For each code, the prefixes that lead up to it and could help to beat a bar, busiest first.
type Prefixes { starts: List<u32>, ends: List<u32>, all: List<Prefix> }

simd fn Prefixes.new(timeline: Timeline, codes: [Code], min_shared: Int, bars: Bars) -> Prefixes {
  classes = timeline.layout.classes_from(min_shared)
  rarities = timeline.codes.rarities[..]
  var ends = List.filled(code_count, u32(0))
  for class in classes {
    for i in 0..class.size {
      start = class.owner(i).start
      for code in codes[start + min_shared - 1..start + class.count] { ends[code] += 1 }
    }
  }

  var total: u32 = 0
  for edit end in ends[..rarities.size] { total += replace(edit end, total) }
  var prefixes = Prefixes {
    starts: copy ends,
    ends,
    all: List.filled(total, Prefix { start: 0, size: 0, level: 0 }),
  }

  var waiting = List<(u32, Prefix)>()
  for class in classes {
    level = pairs.level(class.count)
    lowest_bar = bars.get(level, pairs.level(u32(min_shared)))
    for i in 0..class.size {
      start = class.owner(i).start
      run = codes[start..start + class.count]
      var most = run[..min_shared - 1].sum(code => Int(rarities[code]))
      for size in min_shared - 1..run.size {
        most += rarities[run[size]]
        edit end = prefixes.ends[run[size]]
        prefixes.all.prefetch(end)
        waiting.push((end, Prefix { start, size: u16(size), level }))
        end += u32(most > lowest_bar)
      }

      if waiting.size >= 256 {
        for (at, prefix) in waiting { prefixes.all[at] = prefix }
        waiting.clear()
      }
    }
  }

  for (at, prefix) in waiting { prefixes.all[at] = prefix }
  prefixes
}

// A code in one of the prefixes that's in an earlier one too. `at` and `earlier` are places in
// `Scan.codes`, and the owners are the numbers of the prefixes that they're in.
data Repeat { at: u32, earlier: u32, owner: u16, earlier_owner: u16 }

// A repeat at which its prefix meets these partners for the second time or more.
data Double { repeat: Size, partners: u64 }

// The prefixes are compared with a *block* of this many at a time, which have a bit each in a mask.
const block_size = 64

// Scratch space for the prefixes that lead up to one code.
type Scan {
  rarities: [u16],
  min_shared: Int,

  // The prefixes, end to end. The lists may be longer than `size`.
  size: Size = 0,
  codes: List<Code> = [],
  owners: List<u16> = [],
  earlier: List<u32> = [],
  partners: List<u64> = [],  // which prefixes of the block have this code at an earlier place

  // Where each code was last seen. Places are counted on from one scan to the next, starting each
  // at `base`, so that this seldom has to be cleared.
  last_seen: List<u32>,
  base: u32 = 1,

  places: List<u32> = [],
  repeats: List<Repeat> = [],
  doubles: List<Double> = [],
}

const code_count = 1 << 16

fn Scan.new(timeline: Timeline, min_shared: Int) -> Scan {
  Scan { rarities: timeline.codes.rarities, min_shared, last_seen: List.filled(code_count, u32(0)) }
}

// Only the first `count` prefixes are scanned. Those after them are prefetched.
simd fn Scan.find_repeats(edit self, codes: [Code], prefixes: [Prefix], count: u16) {
  simd512.enable()
  size = prefixes[..count].sum(prefix => Int(prefix.size))
  if size + block_size > @codes.size { @make_room(2 * size + block_size) }
  if Int(@base) + @size + size > u32.max_value() {
    @last_seen.fill(0)
    (@base, @size) = (1, 0)
  }

  (@base, @size) = (@base + u32(@size), size)
  lay_out(codes, prefixes, count, edit @codes, edit @owners)
  look_back(@codes[..size], @base, edit @last_seen[..code_count], edit @earlier[..size])
  @earlier[size..size + 64].fill(0)

  base = @base
  (earlier, owners) = (@earlier[..], @owners[..])
  var found: Size = 0
  for first in 0..size by 64 {
    mask = places.mask_of(earlier[first..first + 64], place => place >= base)
    found = places.write(mask, first, edit @places, found)
  }

  @repeats.clear()
  for at in @places[..found] {
    place = earlier[at] - base
    @repeats.push(Repeat { at, earlier: place, owner: owners[at], earlier_owner: owners[place] })
  }
}

fn Scan.make_room(edit self, size: Size) {
  @codes.grow_to(size, 0)
  @owners.grow_to(size, 0)
  @earlier.grow_to(size, 0)
  @places.grow_to(size, 0)
  @partners.grow_to(size, 0)
  @doubles.grow_to(size, Double { repeat: 0, partners: 0 })
}

// Copies a whole vector at a time, so it reads and writes past the end of each prefix.
inline fn lay_out(
  codes: [Code],
  prefixes: [Prefix],
  count: u16,
  edit all_codes: [Code],
  edit owners: [u16],
) {
  var end: Size = 0
  for owner in 0..count {
    if prefixes.get(Int(owner) + 96) is some(soon) {
      codes.prefetch(soon.start)
      codes.prefetch(Int(soon.start) + row_size - 1)
      codes.prefetch(Int(soon.start) + soon.size)
    }

    prefix = prefixes[owner]
    var done: Size = 0
    loop {
      from = codes[prefix.start + done..prefix.start + done + row_size]
      all_codes[end + done..end + done + row_size].copy_from(from)
      edit lanes = owners[end + done..end + done + row_size]
      for k in 0..row_size { lanes[k] = owner }
      done += row_size
      if done >= prefix.size { break }
    }

    end += prefix.size
  }
}

inline fn look_back(codes: [Code], base: u32, edit last_seen: [u32], edit earlier: [u32]) {
  require last_seen.size == code_count, earlier.size == codes.size
  require Int(base) + codes.size <= u32.max_value()

  for at, code in codes { earlier[at] = replace(edit last_seen[code], u32(base + at)) }
}

// Shortlists the pairs that may beat their bars, of those whose busier prefix is in the block that
// starts at `block`. Returns roughly how many steps that took, and will take to settle.
simd fn Scan.list_pairs(
  edit self,
  prefixes: [Prefix],
  block: Size,
  rarity: u16,
  bars: Bars,
  edit shortlist: Shortlist,
) -> Int {
  first = if block == 0 { 0 } else { @repeats.partition_point(repeat => repeat.owner < block) }
  repeats = @repeats[first..]
  edit partners = @partners[..@size]
  edit doubles = @doubles[..]
  partners.fill(0)

  // With a `min_shared` of 2, everyone starts as if they'd been met once.
  head_start = if @min_shared == 2 { u64.max_value() } else { 0 }
  var owner = -1, once: u64 = 0, double_count: Size = 0
  for i, repeat in repeats {
    bit = Int(repeat.earlier_owner) - block
    mask = partners[repeat.earlier] | (u64(0 <= bit < block_size) << (bit & 63))
    partners[repeat.at] = mask
    once = (once & (0 -% u64(repeat.owner == owner))) | head_start
    doubles[double_count] = Double { repeat: i, partners: once & mask }
    double_count += Int((once & mask) != 0)
    once |= mask
    owner = repeat.owner
  }

  // A prefix's codes rise, so a partner's first meeting was worth no more than their second. That
  // rules out most pairs without looking back.
  var steps = 4 * repeats.size, limits = [Limit { owner: -1, most: 0 }; block_size]
  for double in @doubles[..double_count] {
    repeat = repeats[double.repeat]
    prefix = prefixes[repeat.owner]
    worth = Int(@rarities[@codes[repeat.at]])
    var rest = double.partners
    while rest != 0 {
      bit = masks.first_set_bit(rest)
      rest = masks.clear_first_set_bit(rest)
      edit limit = limits[bit]
      first_meeting = rarity + worth
      limit.most = worth + if limit.owner == repeat.owner { limit.most } else { first_meeting }
      limit.owner = repeat.owner
      partner = prefixes[block + bit]
      bar = bars.get(partner.level, prefix.level)
      steps += 4
      if limit.most <= bar { continue }

      limit.most = Int.min_value()
      own = repeats_around(repeats, double.repeat)
      steps += 2 * own.size
      if partner.start != prefix.start and @may_beat(own, bit, bar - rarity) {
        shortlist.add(partner.start, prefix.start)
        steps += settle_steps
      }
    }
  }

  steps
}

// The most that a prefix's meetings so far with one partner can be worth.
data Limit { owner: Int, most: Int }

// Scoring a pair exactly takes about this many steps.
const settle_steps = 256

// Returns all the repeats that are in the same prefix as the one at `at`.
fn repeats_around(repeats: [Repeat], at: Size) -> [Repeat] {
  var start = at, end = at + 1
  while start > 0 and repeats[start - 1].owner == repeats[at].owner { start -= 1 }
  while end < repeats.size and repeats[end].owner == repeats[at].owner { end += 1 }
  repeats[start..end]
}

// Says whether a prefix shares enough with the partner at `bit` to be worth over `points`.
fn Scan.may_beat(self, repeats: [Repeat], bit: Size, points: Int) -> Bool {
  var most = 0, shared = 0
  for repeat in repeats {
    is_shared = Int((@partners[repeat.at] >> bit) & 1)
    most += is_shared * @rarities[@codes[repeat.at]]
    shared += is_shared
  }

  most > points and shared + 1 >= @min_shared
}

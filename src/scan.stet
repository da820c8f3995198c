// Finds which of the prefixes that lead up to one code share enough to beat a bar. They're laid end
// to end, so that a few long loops do the work, and not a short one for each prefix.
import masks
import cpu/simd512
import ./codes { Code, code_count }
import ./pairs { Bars }
import ./places
import ./prefixes { Prefix }
import ./shortlist { Shortlist }
import ./slots { row_size }
import ./timeline { Timeline }

// A code in one of the prefixes that's in an earlier one too. `at` and `earlier` are places in
// `Scan.codes`, and the owners are the numbers of the prefixes that they're in.
data Repeat { at: u32, earlier: u32, owner: u16, earlier_owner: u16 }

// A repeat at which its prefix meets these partners for the second time or more.
data Double { repeat: Size, partners: u64 }

// The prefixes are compared with a *block* of this many at a time, which have a bit each in a mask.
pub const block_size = 64

// Scratch space for the prefixes that lead up to one code.
pub type Scan {
  rarities: [u16],
  min_shared: Int,

  // The prefixes, end to end. The lists may be longer than `size`.
  size: Size = 0,
  codes: List<Code> = [],
  owners: List<u16> = [],
  earlier: List<u32> = [],
  partners: List<u64> = [],  // which prefixes of the block have this code at an earlier place

  // Where each code was last seen. Places are counted on from one scan to the next, starting each
  // at `base`, so that this seldom has to be cleared.
  last_seen: List<u32>,
  base: u32 = 1,

  places: List<u32> = [],
  repeats: List<Repeat> = [],
  doubles: List<Double> = [],
}

pub fn Scan.new(timeline: Timeline, min_shared: Int) -> Scan {
  Scan { rarities: timeline.codes.rarities, min_shared, last_seen: List.filled(code_count, u32(0)) }
}

// Only the first `count` prefixes are scanned. Those after them are prefetched.
pub simd fn Scan.find_repeats(edit self, codes: [Code], prefixes: [Prefix], count: u16) {
  simd512.enable()
  size = prefixes[..count].sum(prefix => Int(prefix.size))
  if size + block_size > @codes.size { @make_room(2 * size + block_size) }
  if Int(@base) + @size + size > u32.max_value() {
    @last_seen.fill(0)
    (@base, @size) = (1, 0)
  }

  (@base, @size) = (@base + u32(@size), size)
  lay_out(codes, prefixes, count, edit @codes, edit @owners)
  look_back(@codes[..size], @base, edit @last_seen[..code_count], edit @earlier[..size])
  @earlier[size..size + 64].fill(0)

  base = @base
  (earlier, owners) = (@earlier[..], @owners[..])
  var found: Size = 0
  for first in 0..size by 64 {
    mask = places.mask_of(earlier[first..first + 64], place => place >= base)
    found = places.write(mask, first, edit @places, found)
  }

  @repeats.clear()
  for at in @places[..found] {
    place = earlier[at] - base
    @repeats.push(Repeat { at, earlier: place, owner: owners[at], earlier_owner: owners[place] })
  }
}

fn Scan.make_room(edit self, size: Size) {
  @codes.grow_to(size, 0)
  @owners.grow_to(size, 0)
  @earlier.grow_to(size, 0)
  @places.grow_to(size, 0)
  @partners.grow_to(size, 0)
  @doubles.grow_to(size, Double { repeat: 0, partners: 0 })
}

// Copies a whole vector at a time, so it reads and writes past the end of each prefix.
inline fn lay_out(
  codes: [Code],
  prefixes: [Prefix],
  count: u16,
  edit all_codes: [Code],
  edit owners: [u16],
) {
  var end: Size = 0
  for owner in 0..count {
    if prefixes.get(Int(owner) + 96) is some(soon) {
      codes.prefetch(soon.start)
      codes.prefetch(Int(soon.start) + row_size - 1)
      codes.prefetch(Int(soon.start) + soon.size)
    }

    prefix = prefixes[owner]
    var done: Size = 0
    loop {
      from = codes[prefix.start + done..prefix.start + done + row_size]
      all_codes[end + done..end + done + row_size].copy_from(from)
      edit lanes = owners[end + done..end + done + row_size]
      for k in 0..row_size { lanes[k] = owner }
      done += row_size
      if done >= prefix.size { break }
    }

    end += prefix.size
  }
}

inline fn look_back(codes: [Code], base: u32, edit last_seen: [u32], edit earlier: [u32]) {
  require last_seen.size == code_count, earlier.size == codes.size
  require Int(base) + codes.size <= u32.max_value()

  for at, code in codes { earlier[at] = replace(edit last_seen[code], u32(base + at)) }
}

// Shortlists the pairs that may beat their bars, of those whose busier prefix is in the block that
// starts at `block`. Returns roughly how many steps that took, and will take to settle.
pub simd fn Scan.list_pairs(
  edit self,
  prefixes: [Prefix],
  block: Size,
  rarity: u16,
  bars: Bars,
  edit shortlist: Shortlist,
) -> Int {
  first = if block == 0 { 0 } else { @repeats.partition_point(repeat => repeat.owner < block) }
  repeats = @repeats[first..]
  edit partners = @partners[..@size]
  edit doubles = @doubles[..]
  partners.fill(0)

  // With a `min_shared` of 2, everyone starts as if they'd been met once.
  head_start = if @min_shared == 2 { u64.max_value() } else { 0 }
  var owner = -1, once: u64 = 0, double_count: Size = 0
  for i, repeat in repeats {
    bit = Int(repeat.earlier_owner) - block
    mask = partners[repeat.earlier] | (u64(0 <= bit < block_size) << (bit & 63))
    partners[repeat.at] = mask
    once = (once & (0 -% u64(repeat.owner == owner))) | head_start
    doubles[double_count] = Double { repeat: i, partners: once & mask }
    double_count += Int((once & mask) != 0)
    once |= mask
    owner = repeat.owner
  }

  // A prefix's codes rise, so a partner's first meeting was worth no more than their second. That
  // rules out most pairs without looking back.
  var steps = 4 * repeats.size, limits = [Limit { owner: -1, most: 0 }; block_size]
  for double in @doubles[..double_count] {
    repeat = repeats[double.repeat]
    prefix = prefixes[repeat.owner]
    worth = Int(@rarities[@codes[repeat.at]])
    var rest = double.partners
    while rest != 0 {
      bit = masks.first_set_bit(rest)
      rest = masks.clear_first_set_bit(rest)
      edit limit = limits[bit]
      first_meeting = rarity + worth
      limit.most = worth + if limit.owner == repeat.owner { limit.most } else { first_meeting }
      limit.owner = repeat.owner
      partner = prefixes[block + bit]
      bar = bars.get(partner.level, prefix.level)
      steps += 4
      if limit.most <= bar { continue }

      limit.most = Int.min_value()
      own = repeats_around(repeats, double.repeat)
      steps += 2 * own.size
      if partner.start != prefix.start and @may_beat(own, bit, bar - rarity) {
        shortlist.add(partner.start, prefix.start)
        steps += settle_steps
      }
    }
  }

  steps
}

// The most that a prefix's meetings so far with one partner can be worth.
data Limit { owner: Int, most: Int }

// Scoring a pair exactly takes about this many steps.
const settle_steps = 256

// Returns all the repeats that are in the same prefix as the one at `at`.
fn repeats_around(repeats: [Repeat], at: Size) -> [Repeat] {
  var start = at, end = at + 1
  while start > 0 and repeats[start - 1].owner == repeats[at].owner { start -= 1 }
  while end < repeats.size and repeats[end].owner == repeats[at].owner { end += 1 }
  repeats[start..end]
}

// Says whether a prefix shares enough with the partner at `bit` to be worth over `points`.
fn Scan.may_beat(self, repeats: [Repeat], bit: Size, points: Int) -> Bool {
  var most = 0, shared = 0
  for repeat in repeats {
    is_shared = Int((@partners[repeat.at] >> bit) & 1)
    most += is_shared * @rarities[@codes[repeat.at]]
    shared += is_shared
  }

  most > points and shared + 1 >= @min_shared
}

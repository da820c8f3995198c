// Finds which of the prefixes that lead up to one code share enough to beat a bar. They're laid end
// to end, so that a few long loops do the work, and not a short one for each prefix.
import masks
import cpu/simd512
import ./bars { Bars }
import ./codes { Code, code_count }
import ./discounts { Discount }
import ./pairs { MinShared }
import ./places
import ./prefixes { Prefix }
import ./shortlist { Shortlist }
import ./slots { row_size }
import ./timeline { Timeline }

part proofs/scan

// A code in one of the prefixes that's in an earlier one too. `at` and `earlier` are places in
// `Scan.codes`, and the owners are the numbers of the prefixes that they're in.
data Repeat { at: u32, earlier: u32, owner: u16, earlier_owner: u16 }

// A repeat at which its prefix meets these partners for the second time or more.
data Double { repeat: Size, partners: u64 }

// The prefixes are compared with a *block* of this many at a time, which have a bit each in a mask.
pub const block_size = 64

// Scratch space for the prefixes that lead up to one code.
pub type Scan {
  rarities: [u16],
  discounts: [Discount],
  min_shared: MinShared,

  // The prefixes, end to end. The lists may be longer than `size`.
  size: Size = 0,
  codes: List<Code> = [],
  owners: List<u16> = [],
  earlier: List<u32> = [],
  partners: List<u64> = [],  // which prefixes of the block have this code at an earlier place

  // Where each code was last seen. Places are counted on from one scan to the next, starting each
  // at `base`, so that this seldom has to be cleared.
  last_seen: List<u32>,
  base: u32 = 1,

  places: List<u32> = [],
  repeats: List<Repeat> = [],
  doubles: List<Double> = [],
}

pub fn Scan.new(timeline: Timeline, min_shared: MinShared) -> Scan {
  Scan {
    rarities: timeline.codes.rarities,
    discounts: timeline.discounts,
    min_shared,
    last_seen: List.filled(code_count, u32(0)),
  }
}

// Only the first `count` prefixes are scanned. Those after them are prefetched.
pub simd fn Scan.find_repeats(edit self, codes: [Code], prefixes: [Prefix], count: u16) {
  simd512.enable()
  size = prefixes[..count].sum(prefix => Int(prefix.size))
  if size + block_size > @codes.size { @make_room(2 * size + block_size) }
  if Int(@base) + @size + size > u32.max_value() {
    @last_seen.fill(0)
    (@base, @size) = (1, 0)
  }

  (@base, @size) = (@base + u32(@size), size)
  lay_out(codes, prefixes, count, edit @codes, edit @owners)
  look_back(@codes[..size], @base, edit @last_seen[..code_count], edit @earlier[..size])
  @earlier[size..size + 64].fill(0)

  base = @base
  (earlier, owners) = (@earlier[..], @owners[..])
  var found: Size = 0
  for first in 0..size by 64 {
    mask = places.mask_of(earlier[first..first + 64], place => place >= base)
    found = places.write(mask, first, edit @places, found)
  }

  @repeats.clear()
  for at in @places[..found] {
    place = earlier[at] - base
    @repeats.push(Repeat { at, earlier: place, owner: owners[at], earlier_owner: owners[place] })
  }
}

fn Scan.make_room(edit self, size: Size) {
  @codes.grow_to(size, 0)
  @owners.grow_to(size, 0)
  @earlier.grow_to(size, 0)
  @places.grow_to(size, 0)
  @partners.grow_to(size, 0)
  @doubles.grow_to(size, Double { repeat: 0, partners: 0 })
}

// Copies a whole vector at a time, so it reads and writes past the end of each prefix.
inline fn lay_out(
  codes: [Code],
  prefixes: [Prefix],
  count: u16,
  edit all_codes: [Code],
  edit owners: [u16],
) {
  var end: Size = 0
  for owner in 0..count {
    if prefixes.get(Int(owner) + 96) is some(soon) {
      codes.prefetch(soon.start)
      codes.prefetch(Int(soon.start) + row_size - 1)
      codes.prefetch(Int(soon.start) + soon.size)
    }

    prefix = prefixes[owner]
    var done: Size = 0
    loop {
      from = codes[prefix.start + done..prefix.start + done + row_size]
      all_codes[end + done..end + done + row_size].copy_from(from)
      edit lanes = owners[end + done..end + done + row_size]
      for k in 0..row_size { lanes[k] = owner }
      done += row_size
      if done >= prefix.size { break }
    }

    end += prefix.size
  }
}

inline fn look_back(codes: [Code], base: u32, edit last_seen: [u32], edit earlier: [u32]) {
  require last_seen.size == code_count, earlier.size == codes.size
  require Int(base) + codes.size <= u32.max_value()

  for at, code in codes { earlier[at] = replace(edit last_seen[code], u32(base + at)) }
}

// `find_repeats` lists them by place, and so by prefix.
spec fn are_in_order(repeats: [Repeat]) -> Bool {
  every j in 0..repeats.size {
    every i in 0..j {
      repeats[i].at < repeats[j].at and repeats[i].owner <= repeats[j].owner
    }
  }
}

// Each prefix goes from common products to rare ones, if the runs are sorted.
spec fn Scan.codes_rise(self, repeats: [Repeat]) -> Bool {
  every j in 0..repeats.size {
    every i in 0..j {
      repeats[i].owner != repeats[j].owner or @worth(repeats[i]) <= @worth(repeats[j])
    }
  }
}

spec fn Scan.worth(self, repeat: Repeat) -> Int {
  claim result >= 0

  code = @codes.get(repeat.at) else return 0
  @rarities.get(code) else 0
}

spec fn mask_at(partners: [u64], repeat: Repeat) -> u64 { partners.get(repeat.at) else 0 }

// The repeat is in the prefix `owner`, and the block's partner at `bit` has its code too.
spec fn meets(partners: [u64], repeat: Repeat, owner: Int, bit: Int) -> Bool {
  repeat.owner == owner and has_bit(mask_at(partners, repeat), bit)
}

spec fn Scan.shared_count(self, repeats: [Repeat], owner: Int, bit: Int) -> Int {
  repeats.count(repeat => meets(@partners, repeat, owner, bit))
}

spec fn Scan.shared_worth(self, repeats: [Repeat], owner: Int, bit: Int) -> Int {
  repeats.sum(repeat => if meets(@partners, repeat, owner, bit) { @worth(repeat) } else { 0 })
}

spec fn Scan.loss(self, repeat: Repeat, lead: Discount) -> Int {
  claim result >= 0

  code = @codes.get(repeat.at) else return 0
  own = @discounts.get(code) else return 0
  if own.category == lead.category { min(own.points, lead.points) } else { 0 }
}

spec fn Scan.shared_loss(self, repeats: [Repeat], owner: Int, bit: Int, lead: Discount) -> Int {
  claim result >= 0

  repeats.sum(repeat => if meets(@partners, repeat, owner, bit) { @loss(repeat, lead) } else { 0 })
}

// The pairs that one call of `list_pairs` looks at.
spec data Block {
  scan: Scan,
  repeats: List<Repeat>,
  prefixes: List<Prefix>,
  first: Int,
  rarity: Int,
  discount: Discount,
  bars: Bars,
}

spec fn Block.bar(self, owner: Int, bit: Int) -> Int {
  require 0 <= owner < @prefixes.size, 0 <= @first + bit < @prefixes.size

  @bars.get(@prefixes[@first + bit].level, @prefixes[owner].level)
}

// With the code that they lead up to, two reviewers' prefixes share enough to beat their bar, even
// after discounts. But they aren't on the shortlist.
spec fn Block.is_missing(self, shortlist: Shortlist, owner: Int, bit: Int) -> Bool {
  0 <= owner < @prefixes.size
    and 0 <= @first + bit < @prefixes.size
    and @prefixes[@first + bit].start != @prefixes[owner].start
    and @scan.shared_count(@repeats, owner, bit) + 1 >= @scan.min_shared
    and @rarity
        + @scan.shared_worth(@repeats, owner, bit)
        - @scan.shared_loss(@repeats, owner, bit, @discount)
      > @bar(owner, bit)
    and not shortlist.has(@prefixes[@first + bit].start, @prefixes[owner].start)
}

spec fn Block.is_listed(self, shortlist: Shortlist) -> Bool {
  every owner in @first..@prefixes.size {
    every bit in 0..block_size { not @is_missing(shortlist, owner, bit) }
  }
}

// Shortlists the pairs that may beat their bars, of those whose busier prefix is in the block that
// starts at `block`. Returns roughly how many steps that took, and will take to settle.
pub simd fn Scan.list_pairs(
  edit self,
  prefixes: [Prefix],
  block: Size,
  rarity: u16,
  discount: Discount,
  bars: Bars,
  edit shortlist: Shortlist,
) -> Int {
  claim shortlist.has_all(old shortlist)
  claim if are_in_order(@repeats) and @codes_rise(@repeats) {
    Block {
      scan: self,
      repeats: @repeats,
      prefixes,
      first: block,
      rarity,
      discount,
      bars,
    }.is_listed(shortlist)
  }

  first = if block == 0 { 0 } else { @repeats.partition_point(repeat => repeat.owner < block) }
  @partners[..@size].fill(0)
  count = find_doubles(@repeats[first..], block, @min_shared, edit @partners, edit @doubles)

  @list_doubles(
    @repeats[first..],
    @doubles[..count],
    prefixes,
    block,
    rarity,
    discount,
    bars,
    edit shortlist,
  )
}

// Fills in `partners`, writes the repeats that are doubles, and returns how many there are.
inline fn find_doubles(
  repeats: [Repeat],
  block: Size,
  min_shared: Int,
  edit partners: [u64],
  edit doubles: [Double],
) -> Size {
  claim result <= doubles.size
  claim if are_in_order(repeats) {
    has_doubles(doubles[..result], repeats, partners, min_shared, repeats.size)
  }

  // With a `min_shared` of 2, everyone starts as if they'd been met once.
  head_start = if min_shared == 2 { u64.max_value() } else { 0 }
  var owner = -1, once: u64 = 0, double_count: Size = 0
  for i, repeat in repeats {
    invariant double_count <= doubles.size
      and owner == if i == 0 { -1 } else { Int(repeats[i - 1].owner) }
    invariant if are_in_order(repeats) {
      has_doubles(doubles[..double_count], repeats, partners, min_shared, i)
    }

    invariant if are_in_order(repeats) {
      every done in 0..i {
        every k in 0..block_size {
          if meets(partners, repeats[done], owner, k) { has_bit(once, k) }
        }
      }
    }

    spec (once_before, doubles_before) = (once, doubles[..double_count])
    bit = Int(repeat.earlier_owner) - block
    mask = partners[repeat.earlier] | (u64(0 <= bit < block_size) << (bit & 63))
    partners[repeat.at] = mask
    once = (once & (0 -% u64(repeat.owner == owner))) | head_start
    prove every k in 0..block_size {
      has_bit(once, k) == (min_shared == 2 or (repeat.owner == owner and has_bit(once_before, k)))
    }

    prove if are_in_order(repeats) {
      has_doubles(doubles_before, repeats, partners, min_shared, i)
    }

    prove if are_in_order(repeats) {
      every k in 0..block_size {
        if is_double(repeats, partners, min_shared, i, k) { has_bit(once & mask, k) }
      }
    }

    doubles[double_count] = Double { repeat: i, partners: once & mask }
    prove doubles[..double_count] == doubles_before
    double_count += Int((once & mask) != 0)
    once |= mask
    owner = repeat.owner
  }

  double_count
}

inline fn Scan.list_doubles(
  self,
  repeats: [Repeat],
  doubles: [Double],
  prefixes: [Prefix],
  block: Size,
  rarity: u16,
  discount: Discount,
  bars: Bars,
  edit shortlist: Shortlist,
) -> Int {
  spec is_ready = are_in_order(repeats)
    and @codes_rise(repeats)
    and has_doubles(doubles, repeats, @partners, @min_shared, repeats.size)
  spec listing = Block { scan: self, repeats, prefixes, first: block, rarity, discount, bars }
  claim shortlist.has_all(old shortlist)
  claim if is_ready { listing.is_listed(shortlist) }

  // A prefix's codes rise, so a partner's first meeting was worth no more than their second. That
  // rules out most pairs without looking back.
  var steps = 4 * repeats.size, limits = [Limit { owner: -1, most: 0 }; block_size]
  spec var reached = 0
  for n, double in doubles {
    invariant reached == if n == 0 { 0 } else { doubles[n - 1].repeat + 1 }
    invariant every k in 0..block_size {
      if is_ready { listing.is_on_track(shortlist, k, reached, limits[k]) }
    }

    prove every k in 0..block_size {
      if is_ready {
        listing.is_on_track(shortlist, k, double.reach(double.partners, k), limits[k])
      }
    } by {
      spec end = double.reach(double.partners, k)
      listing.stay_on_track(shortlist, k, reached, end, limits[k])
    }

    repeat = repeats[double.repeat]
    prefix = prefixes[repeat.owner]
    worth = Int(@rarities[@codes[repeat.at]])
    var rest = double.partners
    while rest != 0 {
      invariant every k in 0..block_size {
        if has_bit(rest, k) { has_bit(double.partners, k) }
      }

      invariant every k in 0..block_size {
        if is_ready {
          listing.is_on_track(shortlist, k, double.reach(rest, k), limits[k])
        }
      }

      bit = masks.first_set_bit(rest)
      rest = masks.clear_first_set_bit(rest)
      spec (limit_before, listed_before) = (limits[bit], shortlist)
      edit limit = limits[bit]
      first_meeting = rarity + worth
      limit.most = worth + if limit.owner == repeat.owner { limit.most } else { first_meeting }
      limit.owner = repeat.owner
      partner = prefixes[block + bit]
      bar = bars.get(partner.level, prefix.level)
      steps += 4
      if limit.most > bar {
        limit.most = Int.min_value()
        own = repeats_around(repeats, double.repeat)
        steps += 2 * own.size
        to_beat = bar - rarity + @discount_with(own, bit, discount)
        if partner.start != prefix.start and @may_beat(own, bit, to_beat) {
          shortlist.add(partner.start, prefix.start)
          steps += settle_steps
        }

        prove if is_ready { not listing.is_missing(shortlist, repeat.owner, bit) } by {
          @own_repeats_are_enough(repeats, own, repeat.owner, bit, discount)
        }
      }

      prove every a: u32 {
        every b: u32 {
          if listed_before.has(a, b) { shortlist.has(a, b) }
        }
      }

      prove every owner in 0..prefixes.size {
        if is_ready and listing.is_missing(shortlist, owner, bit) {
          @is_tracked(repeats, double.repeat + 1, listing.watched(owner, bit), limit)
        }
      } by {
        @meet(repeats, double.repeat, listing.watched(owner, bit), limit_before, limit)
      }
    }

    spec reached = double.repeat + 1
  }

  prove every k in 0..block_size {
    if is_ready { listing.is_on_track(shortlist, k, repeats.size, limits[k]) }
  } by {
    listing.stay_on_track(shortlist, k, reached, repeats.size, limits[k])
  }

  steps
}

// The most that a prefix's meetings so far with one partner can be worth.
data Limit { owner: Int, most: Int }

// Scoring a pair exactly takes about this many steps.
pub const settle_steps = 256

// Returns all the repeats that are in the same prefix as the one at `at`.
fn repeats_around(repeats: [Repeat], at: Size) -> [Repeat] {
  require at < repeats.size
  claim every repeat in result { repeat.owner == repeats[at].owner }
  claim if are_in_order(repeats) {
    result == repeats.filter(repeat => repeat.owner == repeats[at].owner)
  }

  var start = at, end = at + 1
  while start > 0 and repeats[start - 1].owner == repeats[at].owner { start -= 1 }
  while end < repeats.size and repeats[end].owner == repeats[at].owner { end += 1 }

  repeats[start..end]
}

// Says whether a prefix shares enough with the partner at `bit` to be worth over `points`.
fn Scan.may_beat(self, repeats: [Repeat], bit: Size, points: Int) -> Bool {
  proved require bit < block_size
  claim result
    == (@worth_with(repeats, bit) > points and @count_with(repeats, bit) + 1 >= @min_shared)

  var most = 0, shared = 0
  for i, repeat in repeats {
    invariant most == @worth_with(repeats[..i], bit) and shared == @count_with(repeats[..i], bit)

    is_shared = Int((@partners[repeat.at] >> bit) & 1)
    most += is_shared * @rarities[@codes[repeat.at]]
    shared += is_shared
  }

  most > points and shared + 1 >= @min_shared
}

// How much a prefix's products that the partner at `bit` has too are sure to lose, for being in the
// same category as the product that they lead up to, whose discount is `lead`.
inline fn Scan.discount_with(self, repeats: [Repeat], bit: Size, lead: Discount) -> Int {
  proved require bit < block_size
  claim result == @loss_with(repeats, bit, lead)

  if lead.points == 0 { return 0 }
  var total = 0
  for i, repeat in repeats {
    invariant total == @loss_with(repeats[..i], bit, lead)

    is_shared = Int((@partners[repeat.at] >> bit) & 1)
    total += is_shared * lead.beside(@discounts[@codes[repeat.at]])
  }

  total
}

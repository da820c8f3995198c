// Why the limits in `list_pairs` never rule out a pair that may beat its bar.
part of scan

// The partner at `bit` is met here, and has been before or counts as if they had.
spec fn is_double(repeats: [Repeat], partners: [u64], min_shared: Int, at: Int, bit: Int) -> Bool {
  0 <= at < repeats.size
    and meets(partners, repeats[at], repeats[at].owner, bit)
    and (min_shared == 2 or any i in 0..at { meets(partners, repeats[i], repeats[at].owner, bit) })
}

// `doubles` has every double before `end`, in order, and only real meetings.
spec fn has_doubles(
  doubles: [Double],
  repeats: [Repeat],
  partners: [u64],
  min_shared: Int,
  end: Int,
) -> Bool {
  end <= repeats.size
    and (every j in 0..doubles.size {
      every i in 0..j { doubles[i].repeat < doubles[j].repeat }
    })
    and (every double in doubles {
      double.repeat < end and every bit in 0..block_size {
        if has_bit(double.partners, bit) { has_bit(mask_at(partners, repeats[double.repeat]), bit) }
      }
    })
    and every at in 0..end {
      every bit in 0..block_size {
        if is_double(repeats, partners, min_shared, at, bit) {
          any double in doubles { double.repeat == at and has_bit(double.partners, bit) }
        }
      }
    }
}

// Either the pair hasn't been met often enough to have a limit, or `limit` is theirs, covers their
// meetings before `end` and isn't over their bar.
spec fn Scan.is_tracked(self, repeats: [Repeat], end: Int, pair: Watched, limit: Limit) -> Bool {
  0 <= end <= repeats.size
    and if limit.owner == pair.owner {
      @shared_count(repeats[..end], pair.owner, pair.bit) >= 1
        and pair.rarity + @shared_worth(repeats[..end], pair.owner, pair.bit)
          <= limit.most
          <= pair.bar
    } else {
      @shared_count(repeats[..end], pair.owner, pair.bit) < min(@min_shared - 1, 2)
    }
}

spec data Watched { owner: Int, bit: Int, rarity: Int, bar: Int }

spec fn Scan.is_worth_listing(self, repeats: [Repeat], pair: Watched) -> Bool {
  @shared_count(repeats, pair.owner, pair.bit) + 1 >= @min_shared
    and pair.rarity + @shared_worth(repeats, pair.owner, pair.bit) > pair.bar
}

spec fn Block.watched(self, owner: Int, bit: Int) -> Watched {
  require 0 <= owner < @prefixes.size, 0 <= @first + bit < @prefixes.size

  Watched { owner, bit, rarity: @rarity, bar: @bar(owner, bit) }
}

// Each pair with the partner at `bit` that has yet to be listed is tracked.
spec fn Block.is_on_track(self, shortlist: Shortlist, bit: Int, end: Int, limit: Limit) -> Bool {
  every owner in 0..@prefixes.size {
    if @is_missing(shortlist, owner, bit) {
      @scan.is_tracked(@repeats, end, @watched(owner, bit), limit)
    }
  }
}

// How many repeats a partner's limit covers, while this double's partners in `rest` are left.
spec fn Double.reach(self, rest: u64, bit: Int) -> Int { @repeat + Int(not has_bit(rest, bit)) }

proof fn Scan.one_more_repeat(self, repeats: [Repeat], at: Int, owner: Int, bit: Int) {
  require 0 <= at < repeats.size

  spec is_met = meets(@partners, repeats[at], owner, bit)
  claim @shared_count(repeats[..at + 1], owner, bit)
    == @shared_count(repeats[..at], owner, bit) + Int(is_met)
  claim @shared_worth(repeats[..at + 1], owner, bit)
    == @shared_worth(repeats[..at], owner, bit) + if is_met { @worth(repeats[at]) } else { 0 }
}

// A repeat that's no double needs no change to a limit.
proof fn Scan.pass_over(
  self,
  repeats: [Repeat],
  start: Int,
  end: Int,
  pair: Watched,
  limit: Limit,
) {
  require start <= end <= repeats.size, @is_tracked(repeats, start, pair, limit)
  require every at in start..end { not is_double(repeats, @partners, @min_shared, at, pair.bit) }
  claim @is_tracked(repeats, end, pair, limit)
  decreases end - start

  if end > start { @pass_over(repeats, start, end - 1, pair, limit) }
}

// No meeting is worth more than a later one.
proof fn Scan.earlier_are_worth_less(self, repeats: [Repeat], at: Int, end: Int, bit: Int) {
  require @codes_rise(repeats), 0 <= end <= at < repeats.size
  claim @shared_worth(repeats[..end], repeats[at].owner, bit)
    <= @shared_count(repeats[..end], repeats[at].owner, bit) * @worth(repeats[at])
  decreases end

  if end > 0 { @earlier_are_worth_less(repeats, at, end - 1, bit) }
}

// A meeting keeps its own pair tracked until it's over their bar. It may take the limit from
// another pair, but only from one that has had all its meetings.
proof fn Scan.meet(self, repeats: [Repeat], at: Int, pair: Watched, limit: Limit, next: Limit) {
  require are_in_order(repeats), @codes_rise(repeats), 0 <= at < repeats.size
  require meets(@partners, repeats[at], repeats[at].owner, pair.bit)
  require @is_worth_listing(repeats, pair), @is_tracked(repeats, at, pair, limit)
  require next.owner == repeats[at].owner

  spec worth = @worth(repeats[at])

  require pair.owner != next.owner
    or (next.most <= pair.bar
      and next.most
        == worth + if limit.owner == next.owner { limit.most } else { pair.rarity + worth })

  claim @is_tracked(repeats, at + 1, pair, next)

  @one_more_repeat(repeats, at, pair.owner, pair.bit)
  if pair.owner == next.owner { @earlier_are_worth_less(repeats, at, at, pair.bit) }
}

proof fn Block.stay_on_track(
  self,
  shortlist: Shortlist,
  bit: Int,
  start: Int,
  end: Int,
  limit: Limit,
) {
  require start <= end <= @repeats.size, @is_on_track(shortlist, bit, start, limit)
  require every at in start..end {
    not is_double(@repeats, @scan.partners, @scan.min_shared, at, bit)
  }

  claim @is_on_track(shortlist, bit, end, limit)

  prove every owner in 0..@prefixes.size {
    if @is_missing(shortlist, owner, bit) {
      @scan.is_tracked(@repeats, end, @watched(owner, bit), limit)
    }
  } by {
    @scan.pass_over(@repeats, start, end, @watched(owner, bit), limit)
  }
}

// These are `shared_count`, `shared_worth` and `shared_loss`, for repeats that are all in one
// prefix.
spec fn Scan.count_with(self, repeats: [Repeat], bit: Int) -> Int {
  repeats.count(repeat => has_bit(mask_at(@partners, repeat), bit))
}

spec fn Scan.worth_with(self, repeats: [Repeat], bit: Int) -> Int {
  repeats.sum(repeat => if has_bit(mask_at(@partners, repeat), bit) { @worth(repeat) } else { 0 })
}

spec fn Scan.loss_with(self, repeats: [Repeat], bit: Int, lead: Discount) -> Int {
  repeats.sum(repeat => if has_bit(mask_at(@partners, repeat), bit) {
    @loss(repeat, lead)
  } else {
    0
  })
}

proof fn Scan.own_repeats_are_enough(
  self,
  repeats: [Repeat],
  own: [Repeat],
  owner: Int,
  bit: Int,
  lead: Discount,
) {
  require own == repeats.filter(repeat => repeat.owner == owner)
  claim @count_with(own, bit) == @shared_count(repeats, owner, bit)
  claim @worth_with(own, bit) == @shared_worth(repeats, owner, bit)
  claim @loss_with(own, bit, lead) == @shared_loss(repeats, owner, bit, lead)
}

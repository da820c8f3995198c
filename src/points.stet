// What a pair's shared products are worth, given a catalog. A kit's pieces are one purchase, and
// someone who has bought one product of a category is likely to buy others.
//
// The products are ranked by their points without the catalog, and then by name. Only the first of
// each family counts. Of those that count, only the first of each category keeps its rarity.
import json { Json }
import ./weights { Rarity, Window }

// What the catalog says of a product. Categories and families are numbered.
pub data Kind { category: u32? = none, family: u32? = none, rarity_in_category: Rarity = 0 }

// A product that both of a pair reviewed, `gap` seconds apart.
pub data Share { rarity: Rarity, gap: Size, kind: Kind } where kind.rarity_in_category <= rarity

pub type Cause = family | category

pub Cause is Json

pub data Worth { points: Int, lowered_by: Cause? = none }

// A product's points without the catalog.
pub spec fn Share.full_points(self, window: Window) -> Int {
  claim 0 <= result <= @rarity

  @rarity * max(window - @gap, 0) / window
}

spec fn comes_before(shares: [Share], window: Window, a: Int, b: Int) -> Bool {
  shares.get(a) is some(first)
    and shares.get(b) is some(second)
    and (first.full_points(window) > second.full_points(window)
      or (first.full_points(window) == second.full_points(window) and a < b))
}

spec fn counts(shares: [Share], window: Window, at: Int) -> Bool {
  shares.get(at) is some(share)
    and (share.kind.family is none or every other in 0..shares.size {
      shares[other].kind.family != share.kind.family or not comes_before(shares, window, other, at)
    })
}

spec fn keeps_rarity(shares: [Share], window: Window, at: Int) -> Bool {
  shares.get(at) is some(share)
    and (share.kind.category is none or every other in 0..shares.size {
      shares[other].kind.category != share.kind.category
        or not counts(shares, window, other)
        or not comes_before(shares, window, other, at)
    })
}

// The rule for one product.
pub spec fn points_at(shares: [Share], window: Window, at: Int) -> Int {
  opaque

  claim 0 <= result <= (shares.get(at).map(share => share.full_points(window)) else 0)

  share = shares.get(at) else return 0
  if not counts(shares, window, at) { return 0 }
  if keeps_rarity(shares, window, at) { return share.full_points(window) }
  share.kind.rarity_in_category * max(window - share.gap, 0) / window
}

// `shares` are in order of the products' names.
pub fn worths(shares: [Share], window: Window) -> List<Worth> {
  claim result.size == shares.size
  claim every i, worth in result { worth.points == points_at(shares, window, i) }

  // A catalog never raises a product's points, and just those that it lowers say so.
  claim every i, worth in result {
    0 <= worth.points <= shares[i].full_points(window)
      and (worth.lowered_by is none) == (worth.points == shares[i].full_points(window))
  }

  // Nothing is lost by a product that has neither a category nor a family.
  claim every i, share in shares {
    if share.kind.category is none and share.kind.family is none {
      result[i].points == share.full_points(window)
    }
  }

  // No two products of one family both earn points.
  claim every j in 0..shares.size {
    every i in 0..j {
      if shares[i].kind.family is not none and shares[i].kind.family == shares[j].kind.family {
        result[i].points == 0 or result[j].points == 0
      }
    }
  }

  // No two products of one category both earn more than their rarity within it.
  claim every j in 0..shares.size {
    every i in 0..j {
      if shares[i].kind.category is not none
          and shares[i].kind.category == shares[j].kind.category {
        result[i].points <= shares[i].kind.rarity_in_category
          or result[j].points <= shares[j].kind.rarity_in_category
      }
    }
  }

  full = shares.map(share => weights.weight(share.rarity, share.gap, window))
  is_counted = are_first(full, shares.map(share => share.kind.family))
  keeps = are_first(full, List.filled_by(shares.size, i => if is_counted[i] {
    shares[i].kind.category
  } else {
    none
  }))

  List.filled_by(shares.size, i => {
    if not is_counted[i] { return lowered(full[i], 0, :family) }
    if keeps[i] { return Worth { points: full[i] } }
    share = shares[i]
    lowered(full[i], weights.weight(share.kind.rarity_in_category, share.gap, window), :category)
  })
}

fn lowered(full: Int, points: Int, cause: Cause) -> Worth {
  Worth { points, lowered_by: if points < full { cause } else { none } }
}

// Says of each item whether it ranks first in its group, as one that's in no group does.
fn are_first(points: [Int], groups: [u32?]) -> List<Bool> {
  require points.size == groups.size
  claim result.size == groups.size
  claim every i, group in groups {
    result[i] == (group is none or is_first(points, groups, groups.size, i))
  }

  var firsts = Map<u32, Size>()
  for i, maybe_group in groups {
    invariant every group, first in firsts {
      first < i and groups[first] == group and is_first(points, groups, i, first)
    }

    invariant every done in 0..i {
      if groups[done] is some(group) { firsts.has(group) }
    }

    group = maybe_group else continue
    edit first = firsts.get_or_insert(group, i)
    if points[i] > points[first] { first = i }
  }

  List.filled_by(groups.size, i => {
    group = groups[i] else return true
    firsts.get(group) == i
  })
}

// None of the items before `end` is in the same group as the one at `at`, and ranks above it.
spec fn is_first(points: [Int], groups: [u32?], end: Int, at: Int) -> Bool {
  0 <= at < end <= min(points.size, groups.size) and every other in 0..end {
    groups[other] != groups[at]
      or points[other] < points[at]
      or (points[other] == points[at] and at <= other)
  }
}

// What a pair's shared products are worth, given a catalog. A kit's pieces are one purchase, and
// someone who has bought one product of a category is likely to buy others.
//
// The products are ranked by their points without the catalog, and then by name. Only the first of
// each family counts. Of those that count, only the first of each category keeps its rarity.
import json { Json }
import ./weights { Rarity, Window }

// What the catalog says of a product. Categories and families are numbered.
pub data Kind { category: u32? = none, family: u32? = none, rarity_in_category: Rarity = 0 }

// A product that both of a pair reviewed, `gap` seconds apart.
pub data Share { rarity: Rarity, gap: Size, kind: Kind } where kind.rarity_in_category <= rarity

pub type Cause = family | category

pub Cause is Json

pub data Worth { points: Int, lowered_by: Cause? = none }

// `shares` are in order of the products' names.
pub fn worths(shares: [Share], window: Window) -> List<Worth> {
  full = shares.map(share => weights.weight(share.rarity, share.gap, window))
  counts = are_first(full, shares.map(share => share.kind.family))
  keeps = are_first(full, List.filled_by(shares.size, i => if counts[i] {
    shares[i].kind.category
  } else {
    none
  }))

  List.filled_by(shares.size, i => {
    if not counts[i] { return lowered(full[i], 0, :family) }
    if keeps[i] { return Worth { points: full[i] } }
    share = shares[i]
    lowered(full[i], weights.weight(share.kind.rarity_in_category, share.gap, window), :category)
  })
}

fn lowered(full: Int, points: Int, cause: Cause) -> Worth {
  Worth { points, lowered_by: if points < full { cause } else { none } }
}

// Says of each item whether it ranks first in its group, as one that's in no group does.
fn are_first(points: [Int], groups: [u32?]) -> List<Bool> {
  var firsts = Map<u32, Size>()
  for i, maybe_group in groups {
    group = maybe_group else continue
    edit first = firsts.get_or_insert(group, i)
    if points[i] > points[first] { first = i }
  }

  List.filled_by(groups.size, i => {
    group = groups[i] else return true
    firsts.get(group) == i
  })
}

// Holds each group's links against the records, so that a slip in a search can't accuse anyone.
import ./groups { Group }
import ./intersect { Match, is_rising }
import ./links { Link }
import ./pairs { Criteria }
import ./points { Share, Worth }
import ./records { Records, Review }
import ./taxonomy { Taxonomy }
import ./weights { Rarity, Window }

part proofs/evidence

// One member's reviews, including those of bestsellers. No product is there twice.
pub type Profile { pub readonly products: List<u32>, pub readonly reviews: List<Review> }
  where is_rising(products)
  claim @products == @reviews.map(review => review.product)

fn Profile.new(take reviews: List<Review>) -> Profile {
  claim result.reviews == reviews

  Profile { products: reviews.map(review => review.product), reviews }
}

// What a shared product's worth depends on.
pub data Scale {
  input: read Records,
  bestseller_size: Int,
  rarities: [Rarity],
  criteria: Criteria,
  taxonomy: read Taxonomy? = none,
}

// Two reviews are of one product, which isn't a bestseller, and are close enough to earn a point.
pub spec fn Scale.is_evidence(self, own: Review, other: Review) -> Bool {
  (gap, window) = ((own.time - other.time).abs(), @criteria.window)
  own.product == other.product
    and @input.tallies.get(own.product) is some(tally)
    and tally.reviews < @bestseller_size
    and gap < window
    and @rarities.get(own.product) is some(rarity)
    and rarity * (window - gap) >= window
}

pub spec fn Scale.have_enough_evidence(self, own: Profile, other: Profile) -> Bool {
  own.reviews.count(review => other.reviews.any(theirs => @is_evidence(review, theirs)))
    >= @criteria.min_shared
}

// The groups, with their members' profiles. Reviewers are numbered as they are in the links, and
// `reviewers` has their numbers in the records.
pub type Backed {
  pub readonly scale: Scale,
  pub readonly reviewers: [u32],
  pub readonly groups: [Group],
  profiles: Map<u32, Profile>,
}
  claim @reviewers.all_distinct(reviewer => reviewer)
  claim every member, profile in @profiles {
    member < @reviewers.size and profile.reviews == @scale.input.reviews_by(@reviewers[member])
  }

  // Every link rests on enough products that are evidence, so bestsellers alone never form a group.
  claim every group in @groups {
    every link in group.links { is_backed(@scale, @profiles, link) }
  }

spec fn is_backed(scale: Scale, profiles: Map<u32, Profile>, link: Link) -> Bool {
  profiles.get(link.first) is some(own)
    and profiles.get(link.second) is some(other)
    and scale.have_enough_evidence(own, other)
}

// Panics if the records don't bear a link out, which would be a bug in the search that found it.
pub fn Backed.checked(scale: Scale, reviewers: [u32], found: [Group]) -> Backed {
  proved require weights.ignore_bestsellers(
    scale.rarities, scale.input.tallies, scale.bestseller_size,
  )
  claim result.groups == found and result.reviewers == reviewers
  claim identical(result.scale.input, scale.input)
  claim result.scale.criteria == scale.criteria
    and result.scale.bestseller_size == scale.bestseller_size

  in_order = reviewers.sorted()
  if not is_rising(in_order) { panic("two members are one reviewer") }

  var profiles = Map<u32, Profile>(), matches = List<Match>()
  for group in found {
    for member in group.members {
      profiles[member] = Profile.new(scale.input.reviews_by(reviewers[member]))
    }
  }

  for group in found {
    for link in group.links {
      own = profiles.get(link.first) else panic("a link is between members")
      other = profiles.get(link.second) else panic("a link is between members")
      if scale.score(own, other, edit matches) != link.score {
        panic("the records don't bear out a link")
      }
    }
  }

  Backed { scale, reviewers, groups: found, profiles }
}

pub fn Backed.profile(self, member: u32) -> read Profile {
  @profiles.get(member) else panic("every member has reviews")
}

// It's none if too few products are worth points. `matches` is scratch space.
fn Scale.score(self, own: Profile, other: Profile, edit matches: List<Match>) -> Int? {
  proved require weights.ignore_bestsellers(@rarities, @input.tallies, @bestseller_size)
  claim if result is not none { @have_enough_evidence(own, other) }
  claim if result is not none and @taxonomy is not none {
    @worths(own, other, matches).count(worth => worth.points > 0) >= @criteria.min_shared
  }

  intersect.find_shared(own.products, other.products, edit matches)
  var total = 0, counted = 0
  for i, both in matches {
    invariant counted <= matches[..i].count(done => has_evidence(self, own, other, done.left))

    (review, theirs) = (own.reviews[both.left], other.reviews[both.right])
    weight =
      weights.weight(@rarities[review.product], (review.time - theirs.time).abs(), @criteria.window)
    total += weight
    counted += Int(weight > 0)
  }

  proof matches_are_different_reviews(self, own, other, matches)
  if counted < @criteria.min_shared { return none }

  // A group may have millions of links, so the slower rule is only used if there's a catalog.
  if @taxonomy is none { return total }
  worths = @worths(own, other, matches)
  if worths.count(worth => worth.points > 0) < @criteria.min_shared { return none }
  worths.sum(worth => worth.points)
}

// What each of the products that two members share is worth.
pub fn Scale.worths(self, own: Profile, other: Profile, matches: [Match]) -> List<Worth> {
  claim result.size == matches.size
  claim every i, both in matches {
    (review, theirs) = (own.reviews[both.left], other.reviews[both.right])
    (gap, window) = ((review.time - theirs.time).abs(), @criteria.window)
    result[i].points <= @rarities[review.product] * max(window - gap, 0) / window
  }

  claim every j in 0..matches.size {
    every i in 0..j {
      (a, b) = (own.reviews[matches[i].left], own.reviews[matches[j].left])
      if taxonomy.are_one_family(@taxonomy, a.product, b.product) {
        result[i].points == 0 or result[j].points == 0
      }
    }
  }

  shares = matches.map(both => {
    (review, theirs) = (own.reviews[both.left], other.reviews[both.right])
    Share {
      rarity: @rarities[review.product],
      gap: (review.time - theirs.time).abs(),
      kind: taxonomy.kind_of(@taxonomy, review.product),
    }
  })

  points.worths(shares, @criteria.window)
}

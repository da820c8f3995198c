// Runs the whole search, and gathers what a person needs in order to judge each group.
import json { Json }
import ./catalog { Catalog }
import ./cleared { Cleared }
import ./evidence { Backed, Scale }
import ./groups { MinLinks }
import ./intersect { Match }
import ./links { Link, ShuffleCount }
import ./pairs { Criteria, MinShared }
import ./points { Cause }
import ./ratings { Average, Tally }
import ./records { Records, Review, UnixTime }
import ./timeline { Timeline }
import ./weights { Window }

pub data Settings {
  window_seconds: Window,
  bestseller_size: Int,
  min_shared: MinShared,
  min_links: MinLinks,
  shuffles: ShuffleCount,
  seed: Int,
  all_links: Bool,  // Otherwise the report shows only each member's `min_links` strongest.
}

pub data Report {
  settings: Settings,
  review_count: Int,
  replaced_count: Int,
  reviewer_count: Int,
  product_count: Int,
  bestseller_count: Int,
  catalog_count: Int?,  // With a catalog, this is how many of the products it lists.
  cleared_count: Int?,  // With a cleared list, this is how many of the reviewers it lists.
  link_count: Int,      // This includes links that aren't in any group.
  groups: List<Finding>,
}

// `products` has everything that any member reviewed, starting with what most of them did.
pub data Finding { link_count: Int, members: List<Member>, products: List<Impact> }

pub data Member { reviewer: Text, review_count: Int, link_count: Int, links: List<Evidence> }

spec fn Member.mentions(self, name: Str) -> Bool {
  @reviewer == name or any link in @links { link.partner == name }
}

// `shared` has every product that both reviewed, even those that are worth no points.
pub data Evidence { partner: Text, score: Int, bar: Int, shared: List<Shared> }

pub data Shared {
  product: Text,
  gap_seconds: Int,
  points: Int,
  lowered_by: Cause? = none,
  also_in: Text? = none,  // the category, if that lowered it
}

pub data Impact {
  product: Text,
  is_bestseller: Bool,
  first_by_group: Moment,
  last_by_group: Moment,
  overall: Rating,
  by_group: Rating,
  without_group: Rating,
  without_any_group: Rating,
}

pub data Rating { review_count: Int, average: Average? }

pub Report is Json
pub Shared is Json { skip also_in }
pub Rating is Json { writes_null = true }

// At most `workers` histories are searched at once.
pub fn build(
  input: Records,
  settings: Settings,
  catalog: Catalog? = none,
  cleared: Cleared? = none,
  workers: Size = 2,
) -> Report {
  // A cleared account is never shown as a member, or as a member's partner.
  claim every name: Text {
    if cleared is some(list) and list.has(name) {
      every group in result.groups {
        every member in group.members { not member.mentions(name) }
      }
    }
  }

  timeline = Timeline.new(input, settings.bestseller_size, catalog)
  criteria = Criteria { window: settings.window_seconds, min_shared: settings.min_shared }
  var linked = links.find(input, timeline, criteria, settings.shuffles, settings.seed, workers)
  link_count = linked.all.size

  // This comes before the grouping, so that a link to a cleared account keeps nobody in a group.
  if cleared is some(list) { list.drop_links(edit linked, input) }
  found = groups.find(linked.all, linked.reviewers.size, settings.min_links)
  scale = Scale {
    input,
    bestseller_size: settings.bestseller_size,
    rarities: timeline.rarities,
    criteria,
    taxonomy: timeline.taxonomy,
  }

  sources = Sources.new(Backed.checked(scale, linked.reviewers, found), settings)

  Report {
    settings,
    review_count: input.review_count(),
    replaced_count: input.replaced_count,
    reviewer_count: input.reviewer_count,
    product_count: input.products.count(),
    bestseller_count: input.tallies.count(tally => tally.reviews >= settings.bestseller_size),
    catalog_count: timeline.taxonomy?.listed_count,
    cleared_count: cleared?.count_in(input),
    link_count,
    groups: List.filled_by(found.size, number => sources.finding(u32(number))),
  }
}

// What the findings are made from. It only has the ratings of the members' products.
type Sources { backed: Backed, settings: Settings, splits: Map<u32, ratings.Split> }
  // The groups were checked against what the analyst asked for.
  claim @backed.scale.criteria.window == @settings.window_seconds
  claim @backed.scale.criteria.min_shared == @settings.min_shared
  claim @backed.scale.bestseller_size == @settings.bestseller_size
  claim every group in @backed.groups { group.min_links == @settings.min_links }

  claim every product, split in @splits { @backed.scale.input.tallies.get(product) == split.all }

fn Sources.new(take backed: Backed, settings: Settings) -> Sources {
  proved require backed.scale.criteria.window == settings.window_seconds
  proved require backed.scale.criteria.min_shared == settings.min_shared
  proved require backed.scale.bestseller_size == settings.bestseller_size
  proved require every group in backed.groups { group.min_links == settings.min_links }
  claim identical(result.backed, backed)

  var group_of = List<u32?>.filled(backed.reviewers.size, none), by_members = List<Review>()
  for number, group in backed.groups {
    for member in group.members {
      group_of[member] = u32(number)
      by_members.extend(backed.profile(member).reviews
        .map(review => Review { ..review, reviewer: member }))
    }
  }

  var splits = Map<u32, ratings.Split>()
  for product, reviews in by_members.group_by(review => review.product) {
    splits[product] = ratings.split(backed.scale.input.tallies[product], reviews, group_of)
  }

  Sources { backed, settings, splits }
}

fn Sources.input(self) -> read Records { @backed.scale.input }

fn Sources.name_of(self, member: u32) -> Str { @input().name_of(@backed.reviewers[member]) }

fn Sources.is_bestseller(self, product: Size) -> Bool {
  @input().tallies[product].reviews >= @settings.bestseller_size
}

fn Sources.category_of(self, product: Size) -> Text? {
  taxonomy = try @backed.scale.taxonomy
  taxonomy.category_names[try taxonomy.kinds[product].category]
}

fn Sources.finding(self, number: u32) -> Finding {
  // It names nobody but the group's members.
  claim every name: Text {
    if every member in @backed.groups[number].members { @name_of(member) != name } {
      every shown in result.members { not shown.mentions(name) }
    }
  }

  group = @backed.groups[number]
  var links_of = Map<u32, List<Link>>()
  for link in group.links.sorted_by(link => -link.score) {
    invariant every _, own in links_of {
      every kept in own {
        group.members.has(kept.first) and group.members.has(kept.second)
      }
    }

    links_of.get_or_insert(link.first, []).push(link)
    links_of.get_or_insert(link.second, []).push(link)
  }

  members = group.members.map(member => {
    @member(member, links_of.get(member) else panic("every member has links"))
  })

  reviews = group.members.flat_map(member => @backed.profile(member).reviews)
  var products = reviews.group_by(review => review.product).map((product, by_group) => {
    @impact(product, number, by_group.map(review => review.time).sorted())
  })

  products.sort_by(
    impact => (impact.is_bestseller, -impact.by_group.review_count, impact.product[..])
  )
  Finding { link_count: group.links.size, members, products }
}

fn Sources.member(self, member: u32, strongest_first: [Link]) -> Member {
  claim result.reviewer == @name_of(member) and result.links.size <= strongest_first.size
  claim every i, shown in result.links {
    link = strongest_first[i]
    shown.partner == @name_of(if link.first == member { link.second } else { link.first })
  }

  shown = if @settings.all_links { strongest_first } else { strongest_first[..@settings.min_links] }
  Member {
    reviewer: @name_of(member),
    review_count: @backed.profile(member).reviews.size,
    link_count: strongest_first.size,
    links: shown.map(link => @evidence(member, link)),
  }
}

fn Sources.evidence(self, member: u32, link: Link) -> Evidence {
  claim result.partner == @name_of(if link.first == member { link.second } else { link.first })
  claim result.score == link.score and result.bar == link.bar

  partner = if link.first == member { link.second } else { link.first }
  own = @backed.profile(member)
  other = @backed.profile(partner)
  var matches = List<Match>()
  intersect.find_shared(own.products, other.products, edit matches)

  worths = @backed.scale.worths(own, other, matches)
  shared = List.filled_by(matches.size, i => {
    (review, theirs) = (own.reviews[matches[i].left], other.reviews[matches[i].right])
    Shared {
      product: @input().products.get(review.product),
      gap_seconds: (review.time - theirs.time).abs(),
      points: worths[i].points,
      lowered_by: worths[i].lowered_by,
      also_in: if worths[i].lowered_by == :category { @category_of(review.product) } else { none },
    }
  })

  Evidence { partner: @name_of(partner), score: link.score, bar: link.bar, shared }
}

// `times` are those of the group's reviews of the product, in order.
fn Sources.impact(self, product: u32, group: u32, times: [UnixTime]) -> Impact {
  split = @splits.get(product) else panic("every product that a member reviewed has been split")
  Impact {
    product: @input().products.get(product),
    is_bestseller: @is_bestseller(product),
    first_by_group: Moment.from_seconds(times[0]),
    last_by_group: Moment.from_seconds(times[times.size - 1]),
    overall: rating(split.all),
    by_group: rating(split.by_group.get(group) else panic("the group reviewed this product")),
    without_group: rating(split.without(group)),
    without_any_group: rating(split.outside_groups),
  }
}

fn rating(tally: Tally) -> Rating {
  Rating { review_count: tally.reviews, average: tally.average() }
}

// What a catalog says of the products that were reviewed, by their numbers in the records.
import ./catalog { Catalog }
import ./points { Kind }
import ./records { Records }
import ./weights

pub data Taxonomy {
  kinds: List<Kind>,  // for each product
  category_names: List<Text>,
  listed_count: Size,
}

// Categories and families are numbered in the order of their products' names.
pub fn Taxonomy.new(catalog: Catalog, input: Records, bestseller_size: Int) -> Taxonomy {
  var categories = Map<Text, u32>(), families = Map<Text, u32>()
  var kinds = List.filled(input.products.count(), Kind {}), listed_count: Size = 0
  for product, edit kind in kinds {
    listing = catalog.get(input.products.get(product)) else continue
    kind.category = listing.category.map(name => number_of(name, edit categories))
    kind.family = listing.family.map(name => number_of(name, edit families))
    listed_count += 1
  }

  counted_in = List.filled_by(kinds.size, product => {
    if input.tallies[product].reviews < bestseller_size { kinds[product].category } else { none }
  })

  reviewer_counts = count_reviewers(input, counted_in, categories.size)
  for product, edit kind in kinds {
    category = counted_in[product] else continue
    size = input.tallies[product].reviews
    kind.rarity_in_category = weights.rarity(size, reviewer_counts[category], bestseller_size)
  }

  Taxonomy { kinds, category_names: categories.keys(), listed_count }
}

pub fn kind_of(taxonomy: Taxonomy?, product: Size) -> Kind {
  if taxonomy is some(known) { known.kinds[product] } else { Kind {} }
}

pub spec fn are_one_family(taxonomy: Taxonomy?, a: Int, b: Int) -> Bool {
  taxonomy is some(known)
    and known.kinds.get(a) is some(first)
    and known.kinds.get(b) is some(second)
    and first.family is not none
    and first.family == second.family
}

fn number_of(name: Str, edit numbers: Map<Text, u32>) -> u32 {
  numbers.get_or_insert(name, u32(numbers.size))
}

// How many people reviewed any of each category's products. `categories` has each product's.
fn count_reviewers(input: Records, categories: [u32?], category_count: Size) -> List<Size> {
  var counts = List<Size>.filled(category_count, 0)
  var last_reviewers = List<u32?>.filled(category_count, none)
  for shard in input.shards {
    // One reviewer's reviews are next to each other.
    for at, owner in shard.owners() {
      category = categories[shard.product(at)] else continue
      reviewer = shard.first_reviewer + owner
      counts[category] += Int(replace(edit last_reviewers[category], reviewer) != reviewer)
    }
  }

  counts
}

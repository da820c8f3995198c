// Finds the products that two reviewers share, by comparing their sorted lists in SIMD blocks.
import masks

part proofs/intersect

const lanes = 8

// If one list is this many times longer than the other, it's quicker to search it than to read it.
const lopsided_ratio = 8

// Where a shared product is in each of the two lists.
pub data Match { left: Size, right: Size }

pub fn is_rising(products: [u32]) -> Bool {
  every i in 1..products.size { products[i - 1] < products[i] }
}

// `matches` has each product that's in both lists, once and in order, and nothing else.
pub spec fn are_shared(left: [u32], right: [u32], matches: [Match]) -> Bool {
  are_shared_before(left, right, matches, left.size)
}

// The same, of the products that come before `end` on the left.
pub spec fn are_shared_before(left: [u32], right: [u32], matches: [Match], end: Int) -> Bool {
  0 <= end <= left.size
    and matches.map(m => Int(m.left)) == range_list(0, end).filter(i => right.has(left[i]))
    and every m in matches {
      m.left < left.size and m.right < right.size and left[m.left] == right[m.right]
    }
}

// The definition of what two lists share. Only tests run it.
pub fn plain_merge(left: [u32], right: [u32], edit matches: List<Match>) {
  proved require is_rising(left) and is_rising(right)
  claim are_shared(left, right, matches)

  proof rises_throughout(right)
  matches.clear()
  var i: Size = 0, j: Size = 0
  while i < left.size and j < right.size {
    invariant are_left_from(left, right, i, i, j)

    if left[i] < right[j] {
      i += 1
    } else if left[i] > right[j] {
      j += 1
    } else {
      matches.push(Match { left: i, right: j })
      i += 1
      j += 1
    }
  }

  proof nothing_between(left, right, matches, i, left.size)
}

// Replaces `matches` with the products that are in both lists, in order. Each list has to be
// rising. It's quickest with the shorter list on the left.
pub simd fn find_shared(left: [u32], right: [u32], edit matches: List<Match>) {
  proved require is_rising(left) and is_rising(right)
  claim are_shared(left, right, matches)
  claim same as plain_merge

  matches.clear()
  if right.size / lopsided_ratio > left.size {
    search_for_each(left, right, edit matches)
  } else {
    merge_blocks(left, right, edit matches)
  }
}

// Compares a block of each list, all against all, and moves on from the one that ends lower.
inline fn merge_blocks(left: [u32], right: [u32], edit matches: List<Match>) {
  proved require all_rise(left) and all_rise(right) and matches.is_empty()
  claim are_shared(left, right, matches)

  var i: Size = 0, j: Size = 0
  spec var done = 0
  while i < left.size and j < right.size {
    invariant are_left_from(left, right, done, i, j)
    decreases left.size + right.size + 2 * lanes - i - j

    left_block = block_at(left, i)
    right_block = block_at(right, j)

    var found = lanes_in(left_block, right_block) & lanes_below(left.size - i)
    prove every k in 0..64 {
      has_bit(found, k) == (k < lanes and i + k < left.size and is_in_block(left[i + k], right, j))
    }

    while found != 0 {
      invariant every k in 0..64 {
        has_bit(found, k)
          == (k < lanes and done <= i + k < left.size and is_in_block(left[i + k], right, j))
      }

      invariant every a in 0..left.size {
        every b in 0..right.size {
          if left[a] == right[b] {
            if a < i or b < j {
              a < done
            } else if a >= i + lanes or b >= j + lanes {
              a >= done
            } else {
              true
            }
          }
        }
      }

      decreases found

      at = i + masks.first_set_bit(found)
      prove done <= at < left.size and is_in_block(left[at], right, j)
      proof nothing_between(left, right, matches, done, at)
      prove right_block.has(left[at])
      shared = Match { left: at, right: j + first_lane_with(right_block, left[at]) }
      prove shared.right < right.size and left[at] == right[shared.right]
      proof one_more(left, right, matches, shared)
      matches.push(shared)
      found = masks.clear_first_set_bit(found)
      spec done = at + 1
    }

    i += lanes * Int(left_block[lanes - 1] <= right_block[lanes - 1])
    j += lanes * Int(right_block[lanes - 1] <= left_block[lanes - 1])
  }

  proof nothing_between(left, right, matches, done, left.size)
}

inline fn search_for_each(left: [u32], right: [u32], edit matches: List<Match>) {
  proved require all_rise(right) and matches.is_empty()
  claim are_shared(left, right, matches)

  for i, product in left {
    invariant are_shared_before(left, right, matches, i)

    // Each search covers the whole list, so that it doesn't have to wait for the one before.
    j = right.partition_point(other => other < product)
    if j < right.size and right[j] == product { matches.push(Match { left: i, right: j }) }
  }
}

// A block that runs past the end repeats the list's last product, so no id is set aside as padding.
inline fn block_at(products: [u32], at: Size) -> [u32; lanes] {
  require at < products.size
  claim every k in 0..lanes { result[k] == products[min(at + k, products.size - 1)] }

  var block = [u32(0); lanes]
  if at + lanes <= products.size {
    for k in 0..lanes { block[k] = products[at + k] }
  } else {
    for k in 0..lanes { block[k] = products[min(at + k, products.size - 1)] }
  }

  block
}

// Returns a bit for each lane of `block` whose product is somewhere in `other`.
inline fn lanes_in(block: [u32; lanes], other: [u32; lanes]) -> u64 {
  claim every k in 0..lanes { has_bit(result, k) == other.has(block[k]) }

  var hits = [u32(0); lanes]
  for n in 0..lanes {
    for k in 0..lanes {
      hits[k] |= if block[k] == other[n] { 0xffff_ffff } else { 0 }
    }
  }

  var found: u32 = 0
  for k in 0..lanes {
    found |= if hits[k] != 0 { u32(1) << k } else { 0 }
  }

  found
}

inline fn first_lane_with(block: [u32; lanes], product: u32) -> Int {
  claim if block.has(product) { 0 <= result < lanes and block[result] == product }
  claim every k in 0..lanes {
    if block[k] == product { result <= k }
  }

  var found: u32 = 0
  for k in 0..lanes {
    found |= if block[k] == product { u32(1) << k } else { 0 }
  }

  found.trailing_zeros()
}

inline fn lanes_below(count: Size) -> u64 {
  claim every k in 0..64 { has_bit(result, k) == (k < min(count, lanes)) }

  (u64(1) << min(count, lanes)) - 1
}

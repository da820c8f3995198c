// A set of numbers, as a bit for each, that can also say how many members come before a number.
import cpu/simd
import cpu/simd512
import ./places

pub type Bits { words: List<u32> }

pub fn Bits.new(limit: Size) -> Bits { Bits { words: List.filled(limit / 32 + 1, u32(0)) } }

pub inline fn Bits.add(edit self, number: Size) { @words[number / 32] |= u32(1) << (number % 32) }

pub inline fn Bits.has(self, number: Size) -> Bool {
  ((@words[number / 32] >> (number % 32)) & 1) == 1
}

// Writes the places in `numbers` of those that are members to `found`, and returns their count.
pub simd fn Bits.find_members(self, numbers: [u32], edit found: [u32]) -> Size {
  require numbers.size + places.slack <= found.size <= u32.max_value()

  // Testing this first leaves the loop free to gather.
  require every number in numbers { (number >> 5) < @words.size }

  simd512.enable()
  simd.enable_gathers()
  words = @words[..]
  var count: Size = 0
  for first in 0..numbers.size.round_down(64) by 64 {
    mask = places.mask_of(numbers[first..first + 64], n => ((words[n >> 5] >> (n & 31)) & 1) == 1)
    count = places.write(mask, first, edit found, count)
  }

  for i in numbers.size.round_down(64)..numbers.size {
    found[count] = u32(i)
    count += Int(@has(numbers[i]))
  }

  count
}

pub fn Bits.members(self) -> List<u32> {
  var members = List<u32>()
  for i, word in @words {
    var rest = word
    while rest != 0 {
      members.push(u32(i * 32 + rest.trailing_zeros()))
      rest &= rest - 1
    }
  }

  members
}

pub type Ranked { pub readonly bits: Bits, counts_before: List<u32> }

pub simd fn Ranked.new(take bits: Bits) -> Ranked {
  var counts_before = List.filled(bits.words.size, u32(0))
  for i in 1..bits.words.size {
    counts_before[i] = counts_before[i - 1] + u32(bits.words[i - 1].count_ones())
  }

  Ranked { bits, counts_before }
}

// What `count_below` returns, for claims, which need a value for every number.
pub spec fn Ranked.rank(self, number: Int) -> Int {
  opaque

  if number < 0 { return 0 }
  below = (@bits.words.get(number / 32) else 0) & ((u32(1) << (number % 32)) - 1)
  (@counts_before.get(number / 32) else 0) + u32(below).count_ones()
}

pub inline fn Ranked.count_below(self, number: Size) -> Size {
  claim result == @rank(number)

  below = @bits.words[number / 32] & ((u32(1) << (number % 32)) - 1)
  Int(@counts_before[number / 32]) + below.count_ones()
}

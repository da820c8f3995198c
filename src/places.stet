// Turns bit masks into lists of places.
import masks

// `write` may write this many places beyond those that it returns.
pub const slack = 8

// Writes `first` plus the position of each bit that's set to `places`, from `count` on, and returns
// the new count. It writes eight at a time, which saves a branch that can't be predicted.
pub inline fn write(mask: u64, first: Size, edit places: [u32], count: Size) -> Size {
  require first + 64 <= u32.max_value()

  var rest = mask, next = count
  loop {
    edit out = places[next..next + slack]
    for k in 0..slack {
      out[k] = u32(first + masks.first_set_bit(rest))
      rest = masks.clear_first_set_bit(rest)
    }

    if rest == 0 { break }
    next += slack
  }

  count + mask.count_ones()
}

// Returns a bit for each of 64 numbers. The compiler does better with 16 at a time.
pub inline fn mask_of(numbers: [u32], is_wanted: fn(u32) -> Bool) -> u64 {
  require numbers.size == 64

  var mask: u64 = 0
  for n in 0..4 {
    mask |= u64(masks.bitmask_x16(k => is_wanted(numbers[16 * n + k]))) << (16 * n)
  }

  mask
}

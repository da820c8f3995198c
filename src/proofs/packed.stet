// Why writing a whole word for each number leaves the earlier ones as they were.
part of packed

spec fn mask_of(width: Int) -> u64 {
  require 0 <= width <= 8

  if width == 0 { 0 } else { u64.max_value() >> (64 - 8 * width) }
}

proof fn fits_mask(word: u64, width: Int) {
  require 0 <= width <= 8, word <= mask_of(width)
  claim word & mask_of(width) == word
}

proof fn later_bytes_are_masked(bytes: [u8], others: [u8], at: Int, width: Int) {
  require 0 <= width <= 8, at >= 0, bytes.size == others.size, at + 8 <= bytes.size
  require every i in at..at + width { bytes[i] == others[i] }
  claim masked(bytes, at, mask_of(width)) == masked(others, at, mask_of(width))
}

// A list of numbers in as few bytes each as their range needs.
part proofs/packed

pub type Packed { pub readonly size: Size, least: Int, width: Size, mask: u64, bytes: List<u8> }

// The number that's stored at a place.
pub spec fn Packed.number(self, at: Int) -> Int {
  opaque

  @least + masked(@bytes, at * @width, @mask)
}

spec fn masked(bytes: [u8], at: Int, mask: u64) -> Int {
  if 0 <= at and at + 8 <= bytes.size <= Size.max_items() { bytes.load_le64(at) & mask } else { 0 }
}

// `number_at` is called twice for each place. The numbers have to be less than 2^63 apart.
pub inline fn Packed.new(size: Size, number_at: fn(Size) -> Int) -> Packed {
  claim result.size == size
  claim every i in 0..size { result.number(i) == number_at(i) }

  var least = Int.max_value(), most = Int.min_value()
  for i in 0..size {
    invariant every done in 0..i { least <= number_at(done) <= most }

    (least, most) = (min(least, number_at(i)), max(most, number_at(i)))
  }

  width = if size == 0 { 0 } else { (most - least).bit_width().ceil_div(8) }
  mask = if width == 0 { 0 } else { u64.max_value() >> (64 - 8 * width) }
  prove mask == mask_of(width)

  // Each number is read and written as a whole word, so the last has padding after it.
  var bytes = List.filled(size * width + 8, u8(0))
  for i in 0..size {
    invariant every done in 0..i { masked(bytes, done * width, mask) == number_at(done) - least }

    spec before = bytes
    word = u64(number_at(i) - least)
    bytes.store_le64(i * width, word)
    proof fits_mask(word, width)
    prove every done in 0..i {
      masked(bytes, done * width, mask) == masked(before, done * width, mask)
    } by {
      later_bytes_are_masked(bytes, before, done * width, width)
    }
  }

  Packed { size, least, width, mask, bytes }
}

pub inline fn Packed.get(self, at: Size) -> Int {
  require at < @size
  claim result == @number(at)

  @least + Int(@bytes.load_le64(at * @width) & @mask)
}

// A list of numbers in as few bytes each as their range needs.

pub type Packed { pub readonly size: Size, least: Int, width: Size, mask: u64, bytes: List<u8> }

// `number_at` is called twice for each place. The numbers have to be less than 2^63 apart.
pub inline fn Packed.new(size: Size, number_at: fn(Size) -> Int) -> Packed {
  var least = Int.max_value(), most = Int.min_value()
  for i in 0..size {
    (least, most) = (min(least, number_at(i)), max(most, number_at(i)))
  }

  width = if size == 0 { 0 } else { (most - least).bit_width().ceil_div(8) }

  // Each number is read and written as a whole word, so the last has padding after it.
  var bytes = List.filled(size * width + 8, u8(0))
  for i in 0..size { bytes.store_le64(i * width, u64(number_at(i) - least)) }
  mask = if width == 0 { 0 } else { u64.max_value() >> (64 - 8 * width) }
  Packed { size, least, width, mask, bytes }
}

pub inline fn Packed.get(self, at: Size) -> Int {
  require at < @size

  @least + Int(@bytes.load_le64(at * @width) & @mask)
}

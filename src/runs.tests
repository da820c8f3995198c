import random
import ./slots { Layout }

test "each run is sorted, and nothing else moves" (seed: u32, count: u8, size: u8) {
  var layout = Layout.new(), rng = random.new(seed)
  layout.add_class(1 + u32(count % 80), u32(size % 40))
  var codes = List.filled_by(layout.slot_count, _ => u16(rng.below(100) * 661))
  var expected = copy codes
  for i in 0..layout.classes[0].size {
    owner = layout.classes[0].owner(i)
    expected[owner.start..owner.start + owner.count].sort()
  }

  sort(layout.classes, edit codes)
  expect codes == expected
}

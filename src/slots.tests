fn layout_of(counts: [u32]) -> Layout {
  var layout = Layout {}
  for same in counts.sorted().reversed().chunks_by(count => count) {
    layout.add_class(same[0], u32(same.size))
  }

  layout
}

fn owners_in(layout: Layout) -> List<Owner> {
  layout.classes.flat_map(class => List.filled_by(class.size, i => class.owner(u32(i))))
}

test "a long run has rows to itself, and short ones share a row if they fit" {
  layout = layout_of([33, 12, 12, 12, 1])
  expect owners_in(layout).map(owner => Int(owner.start)) == [0, 64, 76, 96, 128]
  expect layout.slot_count == 160
  expect layout.end_of(34) == 0 and layout.end_of(13) == 64 and layout.end_of(12) == 128
  expect layout.classes_from(12).size == 2
  expect owners_in(layout_of([129, 65, 64, 33])).map(owner => Int(owner.start))
    == [0, 256, 384, 448]
}

test "every reviewer has slots of their own" (sizes: List<u8>, is_sparse: Bool) {
  counts = sizes.map(size => 1 + u32(size) % if is_sparse { 100 } else { 5 })
  layout = layout_of(counts)
  owners = owners_in(layout)
  expect owners.map(owner => owner.count) == counts.sorted().reversed()
  for rank, owner in owners {
    last = owner.start + owner.count - 1
    expect owner.rank == rank
    expect owner.count > row_size or owner.start / row_size == last / row_size
    for slot in owner.start..=last { expect layout.owner(slot) == owner }
  }
}

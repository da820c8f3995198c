// Why all of a run's slots are in one row, two rows, one page or its own pages.
part of slots

spec fn stride_of(count: Int) -> Int {
  claim result >= row_size and result >= count and result % alignment(count) == 0

  if count <= row_size {
    row_size
  } else if count <= 2 * row_size {
    2 * row_size
  } else {
    (count + page_size - 1) / page_size * page_size
  }
}

spec fn alignment(count: Int) -> Int {
  if count <= row_size {
    row_size
  } else if count <= 2 * row_size {
    2 * row_size
  } else {
    page_size
  }
}

spec fn is_aligned(slot: Int, count: Int) -> Bool {
  slot % row_size == 0
    and (count <= row_size or slot % (2 * row_size) == 0)
    and (count <= 2 * row_size or slot % page_size == 0)
}

proof fn strides_stay_aligned(first_slot: Int, count: Int, strides: Int) {
  require first_slot >= 0, strides >= 0, is_aligned(first_slot, count)
  claim is_aligned(first_slot + strides * stride_of(count), count)
}

// The index of the class that a slot is in.
spec fn class_at(classes: [Class], slot: Int) -> Int {
  claim -1 <= result < classes.size
  claim result == -1 or classes[result].first_slot <= slot
  claim every i in result + 1..classes.size { classes[i].first_slot > slot }

  last = classes.last() else return -1
  if last.first_slot <= slot {
    classes.size - 1
  } else {
    class_at(classes[..classes.size - 1], slot)
  }
}

spec fn Class.row_start(self, slot: Int) -> Int {
  opaque

  claim if slot >= @first_slot { @first_slot <= result <= slot < result + stride_of(@count) }

  @first_slot + (slot - @first_slot) / stride_of(@count) * stride_of(@count)
}

spec fn Class.run_start(self, slot: Int) -> Int {
  opaque

  claim if slot >= @first_slot { @row_start(slot) <= result <= slot < result + @count }
  claim if slot >= @first_slot and slot - @row_start(slot) < @count { result == @row_start(slot) }

  @row_start(slot) + (slot - @row_start(slot)) / @count * @count
}

proof fn rows_are_aligned(class: Class, slot: Int) {
  require is_aligned(class.first_slot, class.count), slot >= class.first_slot
  claim is_aligned(class.row_start(slot), class.count)

  strides_stay_aligned(
    class.first_slot,
    class.count,
    (slot - class.first_slot) / stride_of(class.count),
  )
}

proof fn same_row(class: Class, slot: Int, other: Int) {
  require slot >= class.first_slot
  require class.row_start(slot) <= other < class.row_start(slot) + stride_of(class.count)
  claim class.row_start(other) == class.row_start(slot)
}

proof fn in_run_page(start: Int, count: Int, slot: Int) {
  require start >= 0, start % page_size == 0, count > page_size
  require start <= slot < start + stride_of(count)
  claim start <= slot / page_size * page_size < start + count
}

// Two slots of one run are where the shuffle looks for them.
pub proof fn Layout.same_run(self, slot: u32, other: u32) {
  require slot < @slot_count, other < @slot_count, @run_of(slot) == @run_of(other)
  claim @run_of(slot) <= other < @run_of(slot) + @count_at(slot)
  claim if @count_at(slot) <= row_size { other / row_size == slot / row_size }
  claim if @count_at(slot) <= 2 * row_size { other / (2 * row_size) == slot / (2 * row_size) }
  claim if @count_at(slot) <= page_size { other / page_size == slot / page_size }

  spec page = u32(slot / page_size * page_size)
  claim if @count_at(slot) > page_size {
    @run_of(page) % page_size == 0
      and @run_of(page) <= other / page_size * page_size < @run_of(page) + @count_at(page)
  }

  prove class_at(@classes, slot) >= 0 and class_at(@classes, other) >= 0
  prove class_at(@classes, slot) == class_at(@classes, other)
  spec class = @classes[class_at(@classes, slot)]
  same_row(class, slot, class.run_start(slot))
  same_row(class, other, class.run_start(other))
  rows_are_aligned(class, slot)
  prove class.row_start(slot) == class.row_start(other)
  if class.count > page_size {
    prove class.row_start(slot) <= page <= slot
    same_row(class, slot, page)
    prove class_at(@classes, page) == class_at(@classes, slot)
    prove page - class.row_start(page) < class.count
    prove @run_of(page) == class.row_start(slot) and @count_at(page) == class.count
    in_run_page(class.row_start(slot), class.count, other)
  }
}

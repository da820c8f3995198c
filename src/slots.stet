// Gives each reviewer a run of *slots*, with one for each of their reviews that can be evidence. A
// history keeps what's in each slot in one long list, so that one cache line usually has all that
// a reviewer wrote.
//
// Reviewers are numbered by *rank*, from the one with the most slots to the one with the fewest.
part proofs/slots

// No run crosses the edge of a *row*, unless it's too long for one. Then it has rows to itself.
pub const row_size = 32

// A run of more than two rows has whole *pages* to itself. So a run of up to a page is aligned to
// its own stride, and can be found from any of its slots without looking it up.
pub const page_size = 4 * row_size

// A reviewer, and their run of slots.
pub data Owner { rank: u32, start: u32, count: u32 }

pub fn Owner.has(self, slot: u32) -> Bool { @start <= slot < @start + @count }

// All the reviewers who have `count` slots. There are `size` of them.
pub data Class { count: u32, size: u32, first_rank: u32, first_slot: u32 } where count > 0

fn Class.runs_per_row(self) -> u32 { max(row_size / @count, 1) }

// How far apart the rows that begin with a run are.
fn Class.stride(self) -> u32 {
  claim result == stride_of(@count)

  if @count <= 2 * row_size { @count.round_up(row_size) } else { @count.round_up(page_size) }
}

// Where the run of one of the class's reviewers starts.
pub spec fn Class.start_of(self, index: Int) -> Int {
  opaque

  per_row = max(row_size / @count, 1)
  @first_slot + index / per_row * stride_of(@count) + index % per_row * @count
}

pub inline fn Class.owner(self, index: u32) -> Owner {
  claim result.start == @start_of(index)

  per_row = @runs_per_row()
  start = @first_slot + index / per_row * @stride() + index % per_row * @count
  Owner { rank: @first_rank + index, start, count: @count }
}

// Returns where the run of the reviewer after the last would start, if that began a row.
fn Class.end(self) -> u32 {
  claim result >= @first_slot
  claim if is_aligned(@first_slot, @count) { is_aligned(result, @count) }

  strides = @size.ceil_div(@runs_per_row())
  @first_slot + strides * @stride()
}

pub type Layout {
  pub readonly classes: List<Class> = [],
  pub readonly slot_count: u32 = 0,  // This includes the spare slots after runs.
}
  claim if @classes.is_empty() { @slot_count == 0 } else { @classes[0].first_slot == 0 }
  claim every class in @classes {
    class.first_slot <= @slot_count and is_aligned(class.first_slot, class.count)
  }
  claim if @classes.last() is some(last) { is_aligned(@slot_count, last.count) }
  claim every j in 0..@classes.size {
    every i in 0..j {
      @classes[i].count > @classes[j].count and @classes[i].first_slot <= @classes[j].first_slot
    }
  }

// Where the run that a slot is in starts. Two slots are one reviewer's if this is the same.
pub spec fn Layout.run_of(self, slot: u32) -> u32 {
  opaque

  claim result <= slot

  if @classes.get(class_at(@classes, slot)) is some(class) { u32(class.run_start(slot)) } else { 0 }
}

// How long that run is.
pub spec fn Layout.count_at(self, slot: u32) -> Int {
  opaque

  if @classes.get(class_at(@classes, slot)) is some(class) { class.count } else { 0 }
}

// The slots before `end` are just those in runs of at least `min_count`.
pub spec fn Layout.is_end_of(self, end: Int, min_count: Int) -> Bool {
  every slot: u32 {
    if slot < @slot_count {
      (slot < end) == (@count_at(slot) >= min_count) and (slot < end) == (@run_of(slot) < end)
    }
  }
}

pub fn Layout.new() -> Layout { Layout {} }

// Adds `size` reviewers who have `count` slots each, which has to be fewer than those before them.
pub fn Layout.add_class(edit self, count: u32, size: u32) {
  require count > 0, @classes.is_empty() or count < @classes[@classes.size - 1].count

  first_rank = if @classes.last() is some(last) { last.first_rank + last.size } else { 0 }
  class = Class { count, size, first_rank, first_slot: @slot_count }
  @slot_count = class.end()
  @classes.push(class)
}

pub inline fn Layout.owner(self, slot: u32) -> Owner {
  claim result.start == @run_of(slot) and result.count == @count_at(slot)

  at = @classes.partition_point(later => later.first_slot <= slot) - 1
  class = @classes[at]
  offset = slot - class.first_slot
  row = offset / class.stride()
  index = offset % class.stride() / class.count
  prove class.run_start(slot) == class.row_start(slot) + index * class.count
  Owner {
    rank: class.first_rank + row * class.runs_per_row() + index,
    start: class.first_slot + row * class.stride() + index * class.count,
    count: class.count,
  }
}

pub fn Layout.classes_from(self, min_count: Int) -> [Class] {
  claim result.is_prefix_of(@classes)
  claim every i, class in @classes { (i < result.size) == (class.count >= min_count) }

  @classes[..@classes.partition_point(class => class.count >= min_count)]
}

// The slots before this one are those of the reviewers who have at least `min_count`.
pub fn Layout.end_of(self, min_count: Int) -> Size {
  claim @is_end_of(result, min_count)

  next = @classes_from(min_count).size
  if next < @classes.size { @classes[next].first_slot } else { @slot_count }
}

// Gives each reviewer a run of *slots*, with one for each of their reviews that can be evidence. A
// history keeps what's in each slot in one long list, so that one cache line usually has all that
// a reviewer wrote.
//
// Reviewers are numbered by *rank*, from the one with the most slots to the one with the fewest.

// No run crosses the edge of a *row*, unless it's too long for one. Then it has rows to itself.
pub const row_size = 32

// A reviewer, and their run of slots.
pub data Owner { rank: u32, start: u32, count: u32 }

pub fn Owner.has(self, slot: u32) -> Bool { @start <= slot < @start + @count }

// All the reviewers who have `count` slots. There are `size` of them.
pub data Class { count: u32, size: u32, first_rank: u32, first_slot: u32 } where count > 0

fn Class.runs_per_row(self) -> u32 { max(row_size / @count, 1) }

pub inline fn Class.owner(self, index: u32) -> Owner {
  per_row = @runs_per_row()
  start = @first_slot + index / per_row * @count.round_up(row_size) + index % per_row * @count
  Owner { rank: @first_rank + index, start, count: @count }
}

pub type Layout {
  pub readonly classes: List<Class> = [],
  rows: List<Owner> = [],  // the first owner in each row
}

pub fn Layout.new() -> Layout { Layout {} }

// Adds `size` reviewers who have `count` slots each, which has to be fewer than those before them.
pub fn Layout.add_class(edit self, count: u32, size: u32) {
  require count > 0

  first_rank = if @classes.last() is some(last) { last.first_rank + last.size } else { 0 }
  class = Class { count, size, first_rank, first_slot: u32(@slot_count()) }
  for index in 0..Int(size) by Int(class.runs_per_row()) {
    @rows.grow_by(count.ceil_div(row_size), class.owner(u32(index)))
  }

  @classes.push(class)
}

// This includes the spare slots at the ends of rows.
pub fn Layout.slot_count(self) -> Size { @rows.size * row_size }

pub inline fn Layout.first_in_row(self, slot: u32) -> Owner { @rows[slot / row_size] }

pub fn Layout.owner(self, slot: u32) -> Owner {
  first = @first_in_row(slot)
  index = (slot - first.start) / first.count
  Owner { rank: first.rank + index, start: first.start + index * first.count, count: first.count }
}

pub fn Layout.classes_from(self, min_count: Int) -> [Class] {
  @classes[..@classes.partition_point(class => class.count >= min_count)]
}

// The slots before this one are those of the reviewers who have at least `min_count`.
pub fn Layout.end_of(self, min_count: Int) -> Size {
  @rows.partition_point(first => first.count >= min_count) * row_size
}

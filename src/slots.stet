// Gives each reviewer a run of *slots*, with one for each of their reviews that can be evidence. A
// history keeps what's in each slot in one long list, so that one cache line usually has all that
// a reviewer wrote.
//
// Reviewers are numbered by *rank*, from the one with the most slots to the one with the fewest.

// No run crosses the edge of a *row*, unless it's too long for one. Then it has rows to itself.
pub const row_size = 32

// A run of more than two rows has whole *pages* to itself. So a run of up to a page is aligned to
// its own stride, and can be found from any of its slots without looking it up.
pub const page_size = 4 * row_size

// A reviewer, and their run of slots.
pub data Owner { rank: u32, start: u32, count: u32 }

pub fn Owner.has(self, slot: u32) -> Bool { @start <= slot < @start + @count }

// All the reviewers who have `count` slots. There are `size` of them.
pub data Class { count: u32, size: u32, first_rank: u32, first_slot: u32 } where count > 0

fn Class.runs_per_row(self) -> u32 { max(row_size / @count, 1) }

// How far apart the rows that begin with a run are.
fn Class.stride(self) -> u32 {
  if @count <= 2 * row_size { @count.round_up(row_size) } else { @count.round_up(page_size) }
}

pub inline fn Class.owner(self, index: u32) -> Owner {
  per_row = @runs_per_row()
  start = @first_slot + index / per_row * @stride() + index % per_row * @count
  Owner { rank: @first_rank + index, start, count: @count }
}

// Returns where the run of the reviewer after the last would start, if that began a row.
fn Class.end(self) -> u32 { @first_slot + @size.ceil_div(@runs_per_row()) * @stride() }

pub type Layout { pub readonly classes: List<Class> = [] }

pub fn Layout.new() -> Layout { Layout {} }

// Adds `size` reviewers who have `count` slots each, which has to be fewer than those before them.
pub fn Layout.add_class(edit self, count: u32, size: u32) {
  require count > 0

  first_rank = if @classes.last() is some(last) { last.first_rank + last.size } else { 0 }
  @classes.push(Class { count, size, first_rank, first_slot: u32(@slot_count()) })
}

// This includes the spare slots after runs.
pub fn Layout.slot_count(self) -> Size { @end_of(1) }

pub inline fn Layout.owner(self, slot: u32) -> Owner {
  class = @classes[@classes.partition_point(later => later.first_slot <= slot) - 1]
  offset = slot - class.first_slot
  row = offset / class.stride()
  index = offset % class.stride() / class.count
  Owner {
    rank: class.first_rank + row * class.runs_per_row() + index,
    start: class.first_slot + row * class.stride() + index * class.count,
    count: class.count,
  }
}

pub fn Layout.classes_from(self, min_count: Int) -> [Class] {
  @classes[..@classes.partition_point(class => class.count >= min_count)]
}

// The slots before this one are those of the reviewers who have at least `min_count`.
pub fn Layout.end_of(self, min_count: Int) -> Size {
  if @classes_from(min_count).last() is some(last) { last.end() } else { 0 }
}

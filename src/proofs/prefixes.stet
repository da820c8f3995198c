// Why a prefix that could help is in its code's list, and stays there.
part of prefixes

// How many prefixes lead up to `code`: in part of a run, in a class's first runs, and in the first
// classes.
spec fn Runs.room_in_run(self, class: Class, index: Int, end: Int, code: Int) -> Int {
  claim result >= 0
  decreases end

  if end < @min_shared or end < 1 { return 0 }
  @room_in_run(class, index, end - 1, code) + Int(@code(class, index, end - 1) == code)
}

spec fn Runs.room_in_class(self, class: Class, end: Int, code: Int) -> Int {
  claim result >= 0
  decreases end

  if end <= 0 { return 0 }
  @room_in_class(class, end - 1, code) + @room_in_run(class, end - 1, class.count, code)
}

spec fn Runs.room(self, end: Int, code: Int) -> Int {
  claim result >= 0
  decreases end

  class = @classes.get(end - 1) else return 0
  @room(end - 1, code) + @room_in_class(class, class.size, code)
}

// The same, of all that come before one prefix.
spec fn Runs.room_before(self, number: Int, index: Int, size: Int, code: Int) -> Int {
  class = @classes.get(number) else return @room(number, code)
  @room(number, code) + @room_in_class(class, index, code) + @room_in_run(class, index, size, code)
}

proof fn Runs.all_fit(self, number: Int, index: Int, size: Int, code: Int) {
  require 0 <= number < @classes.size

  spec class = @classes[number]

  require 0 <= index < class.size, size <= class.count

  claim @room_before(number, index, size, code) <= @room(@classes.size, code)
}

// No code's list can run into another's.
spec fn Runs.are_apart(self, starts: [u32], end: Int) -> Bool {
  0 <= end <= starts.size and every later in 0..end {
    every code in 0..later { starts[code] + @room(@classes.size, code) <= starts[later] }
  }
}

// What `all` will be once the waiting prefixes have been written.
spec fn written(all: [Prefix], waiting: [(u32, Prefix)]) -> [Prefix] {
  claim result.size == all.size

  last = waiting.last() else return all
  before = written(all, waiting[..waiting.size - 1])
  if last.0 < before.size { before.with_item_at(last.0, last.1) } else { before }
}

spec fn as_lists(starts: [u32], ends: [u32], all: [Prefix], waiting: [(u32, Prefix)]) -> Lists {
  Lists { starts, ends, all: written(all, waiting) }
}

// The lists have every prefix that could help, of those that come before one.
spec fn Runs.is_filled(self, lists: Lists, number: Int, index: Int, size: Int) -> Bool {
  @are_apart(lists.starts, @rarities.size)
    and lists.ends.size == lists.starts.size
    and (every code in 0..@rarities.size {
      lists.starts[code]
        <= lists.ends[code]
        <= lists.starts[code] + @room_before(number, index, size, code)
    })
    and every n, class in @classes {
      every i in 0..class.size {
        every s in 0..class.count {
          if n < number or (n == number and (i < index or (i == index and s < size))) {
            @is_kept(lists, class, i, s)
          }
        }
      }
    }
}

proof fn Runs.one_more(
  self,
  lists: Lists,
  next: Lists,
  number: Int,
  index: Int,
  size: Int,
  prefix: Prefix,
) {
  require 0 <= number < @classes.size

  spec class = @classes[number]
  spec code = @code(class, index, size)

  require 0 <= index < class.size, 0 <= size < class.count, size + 1 >= @min_shared
  require @is_filled(lists, number, index, size), 0 <= code < @rarities.size
  require prefix.start == class.start_of(index),
    prefix.size == size,
    prefix.level == level_of(class.count)
  require next.starts == lists.starts, next.ends.size == lists.ends.size
  require every other in 0..lists.ends.size {
    other == code or next.ends[other] == lists.ends[other]
  }

  require next.ends[code] == lists.ends[code] + 1
    or (next.ends[code] == lists.ends[code] and not @could_help(class, index, size))
  require lists.ends[code] < lists.all.size,
    next.all == lists.all.with_item_at(lists.ends[code], prefix)

  claim @is_filled(next, number, index, size + 1)

  @all_fit(number, index, size + 1, code)

  prove every other in @classes {
    every i in 0..other.size {
      every s in 0..other.count {
        if @is_kept(lists, other, i, s) { @is_kept(next, other, i, s) }
      }
    }
  }
}

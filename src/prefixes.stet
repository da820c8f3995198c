// A *prefix* is the part of a reviewer's sorted run that comes before one of its codes, which is to
// say their more common products.
import ./bars { Bars, Level, level_of }
import ./codes { Code, code_count }
import ./slots { Class }
import ./timeline { Timeline }

part proofs/prefixes

// The first `size` codes of the run that begins at `start`.
pub data Prefix { start: u32, size: u16, level: Level }

// For each code, the prefixes that lead up to it and could help to beat a bar, busiest first.
pub data Prefixes { starts: List<u32>, ends: List<u32>, all: List<Prefix> }

// The runs that are searched, and the lists that are made of them, as claims see them.
spec data Runs {
  classes: List<Class>,
  codes: List<Code>,
  rarities: List<u16>,
  min_shared: Int,
  bars: Bars,
}

spec data Lists { starts: List<u32>, ends: List<u32>, all: List<Prefix> }

spec fn Runs.code(self, class: Class, index: Int, at: Int) -> Int {
  @codes.get(class.start_of(index) + at) else 0
}

// What a run's codes before `end` are worth in all.
spec fn Runs.worth(self, class: Class, index: Int, end: Int) -> Int {
  decreases end

  if end <= 0 { return 0 }
  @worth(class, index, end - 1) + (@rarities.get(@code(class, index, end - 1)) else 0)
}

// With the code that it leads up to, a prefix has enough codes, and they're worth more than the bar
// that its reviewer has with some partner.
spec fn Runs.could_help(self, class: Class, index: Int, size: Int) -> Bool {
  size + 1 >= @min_shared and any partner_count: u32 {
    partner_count >= @min_shared
      and @worth(class, index, size + 1) > @bars.get(
        level_of(max(class.count, partner_count)),
        level_of(min(class.count, partner_count)),
      )
  }
}

spec fn Runs.is_kept(self, lists: Lists, class: Class, index: Int, size: Int) -> Bool {
  code = @code(class, index, size)
  not @could_help(class, index, size)
    or (code < @rarities.size
      and code < lists.starts.size
      and code < lists.ends.size
      and any at, prefix in lists.all {
        lists.starts[code] <= at < lists.ends[code]
          and prefix.start == class.start_of(index)
          and prefix.size == size
          and prefix.level == level_of(class.count)
      })
}

pub simd fn Prefixes.new(
  timeline: Timeline,
  codes: [Code],
  min_shared: Int,
  bars: Bars,
) -> Prefixes {
  require min_shared >= 1
  spec runs = Runs {
    classes: timeline.layout.classes_from(min_shared),
    codes,
    rarities: timeline.codes.rarities,
    min_shared,
    bars,
  }

  // No prefix that could help is left out.
  claim every class in runs.classes {
    every index in 0..class.size {
      every size in 0..class.count {
        runs.is_kept(
          Lists { starts: result.starts, ends: result.ends, all: result.all },
          class,
          index,
          size,
        )
      }
    }
  }

  classes = timeline.layout.classes_from(min_shared)
  rarities = timeline.codes.rarities[..]
  var ends = List.filled(code_count, u32(0))
  for n, class in classes {
    for i in 0..class.size {
      start = class.owner(i).start
      for k, code in codes[start + min_shared - 1..start + class.count] {
        invariant every c in 0..code_count {
          ends[c] == runs.room_before(n, i, min_shared - 1 + k, c)
        }

        ends[code] += 1
      }
    }
  }

  var total: u32 = 0
  for code in 0..rarities.size {
    invariant every c in 0..code { ends[c] + runs.room(classes.size, c) <= total }

    total += replace(edit ends[code], total)
  }

  starts = copy ends
  var all = List.filled(total, Prefix { start: 0, size: 0, level: 0 })

  // Each prefix waits here while its place is fetched. One that can't help is written too, which
  // saves a branch, but the next one replaces it.
  var waiting = List<(u32, Prefix)>()
  for n, class in classes {
    invariant runs.is_filled(as_lists(starts, ends, all, waiting), n, 0, 0)

    level = level_of(class.count)
    lowest_bar = bars.lowest(class.count, u32(min_shared))
    for i in 0..class.size {
      invariant runs.is_filled(as_lists(starts, ends, all, waiting), n, i, 0)

      start = class.owner(i).start
      run = codes[start..start + class.count]
      var most = 0
      for size, code in run[..min_shared - 1] {
        invariant most == runs.worth(class, i, size)

        most += rarities[code]
      }

      for size in min_shared - 1..run.size {
        invariant most == runs.worth(class, i, size)
        invariant runs.is_filled(as_lists(starts, ends, all, waiting), n, i, size)

        spec before = as_lists(starts, ends, all, waiting)
        most += rarities[run[size]]
        prefix = Prefix { start, size: u16(size), level }
        edit end = ends[run[size]]
        all.prefetch(end)
        waiting.push((end, prefix))
        end += u32(most > lowest_bar)
        proof runs.all_fit(n, i, size + 1, run[size])
        proof runs.one_more(before, as_lists(starts, ends, all, waiting), n, i, size, prefix)
      }

      if waiting.size >= 256 { write(edit all, edit waiting) }
    }
  }

  write(edit all, edit waiting)
  Prefixes { starts, ends, all }
}

inline fn write(edit all: [Prefix], edit waiting: List<(u32, Prefix)>) {
  claim all == written(old all, old waiting) and waiting.is_empty()

  for (at, prefix) in waiting { all[at] = prefix }

  waiting.clear()
}

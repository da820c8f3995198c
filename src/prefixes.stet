// A *prefix* is the part of a reviewer's sorted run that comes before one of its codes, which is to
// say their more common products.
import ./codes { Code, code_count }
import ./pairs { Bars, Level }
import ./timeline { Timeline }

// The first `size` codes of the run that begins at `start`.
pub data Prefix { start: u32, size: u16, level: Level }

// For each code, the prefixes that lead up to it and could help to beat a bar, busiest first.
pub data Prefixes { starts: List<u32>, ends: List<u32>, all: List<Prefix> }

pub simd fn Prefixes.new(
  timeline: Timeline,
  codes: [Code],
  min_shared: Int,
  bars: Bars,
) -> Prefixes {
  classes = timeline.layout.classes_from(min_shared)
  rarities = timeline.codes.rarities[..]
  var ends = List.filled(code_count, u32(0))
  for class in classes {
    for i in 0..class.size {
      start = class.owner(i).start
      for code in codes[start + min_shared - 1..start + class.count] { ends[code] += 1 }
    }
  }

  var total: u32 = 0
  for edit end in ends[..rarities.size] { total += replace(edit end, total) }
  var prefixes = Prefixes {
    starts: copy ends,
    ends,
    all: List.filled(total, Prefix { start: 0, size: 0, level: 0 }),
  }

  // Each prefix waits here while its place is fetched. One that can't help is written too, which
  // saves a branch, but the next one replaces it.
  var waiting = List<(u32, Prefix)>()
  for class in classes {
    level = pairs.level(class.count)
    lowest_bar = bars.lowest(class.count, u32(min_shared))
    for i in 0..class.size {
      start = class.owner(i).start
      run = codes[start..start + class.count]
      var most = run[..min_shared - 1].sum(code => Int(rarities[code]))
      for size in min_shared - 1..run.size {
        most += rarities[run[size]]
        edit end = prefixes.ends[run[size]]
        prefixes.all.prefetch(end)
        waiting.push((end, Prefix { start, size: u16(size), level }))
        end += u32(most > lowest_bar)
      }

      if waiting.size >= 256 {
        for (at, prefix) in waiting { prefixes.all[at] = prefix }
        waiting.clear()
      }
    }
  }

  for (at, prefix) in waiting { prefixes.all[at] = prefix }
  prefixes
}

// Divides time into equal *cells*. A sample decides their size, so that a few stray times don't
// leave the rest in one cell. The first and last cells take whatever is outside.
import sorted/numbers
import ./records { Records }

pub type Cells { start: Int, shift: Int } where 0 <= shift < 64

pub const cell_count = 1024

pub fn Cells.new(input: Records, is_evidence: [Bool]) -> Cells {
  var sample = List<Int>()
  for shard in input.shards {
    for at in 0..min(shard.review_count(), 16) {
      if is_evidence[shard.product(at)] { sample.push(shard.time(at)) }
    }
  }

  if sample.is_empty() { return Cells { start: 0, shift: 0 } }
  numbers.sort_ints(edit sample)
  (start, end) = (sample[sample.size / 64], sample[sample.size - 1 - sample.size / 64])
  Cells { start, shift: ((end - start) / cell_count).bit_width() }
}

pub inline fn Cells.of(self, time: Int) -> Size {
  ((time - @start) >> @shift).clamp(0, cell_count - 1)
}

// Sorts the codes in each reviewer's run of slots.
import cpu/simd512
import ./codes { Code }
import ./slots { Class }

// This many runs of one length are sorted side by side, one in each lane of a vector.
const lanes = 32

pub fn sort(classes: [Class], edit codes: [Code]) {
  for class in classes { sort_class(class, network(class.count), edit codes) }
}

simd fn sort_class(class: Class, exchanges: [(u32, u32)], edit codes: [Code]) {
  simd512.enable()
  var columns = List.filled(class.count, [u16(0); lanes]), starts = [u32(0); lanes]
  for first in 0..class.size by lanes {
    run_count = min(Int(class.size - first), lanes)
    for lane in 0..run_count {
      starts[lane] = class.owner(first + u32(lane)).start
      for i, code in codes[starts[lane]..starts[lane] + class.count] { columns[i][lane] = code }
    }

    for (low, high) in exchanges {
      var a = columns[low], b = columns[high]
      for lane in 0..lanes {
        (a[lane], b[lane]) = (min(a[lane], b[lane]), max(a[lane], b[lane]))
      }

      (columns[low], columns[high]) = (a, b)
    }

    for lane in 0..run_count {
      for i, edit code in codes[starts[lane]..starts[lane] + class.count] {
        code = columns[i][lane]
      }
    }
  }
}

// Batcher's odd-even merge sort: putting each of these pairs of places in order sorts any list.
fn network(size: Size) -> List<(u32, u32)> {
  var exchanges = List<(u32, u32)>()
  for merge in 0..(size - 1).bit_width() {
    half = 1 << merge
    for step in reverse 0..=merge {
      gap = 1 << step
      for start in gap % half..size - gap by 2 * gap {
        for low in start..min(start + gap, size - gap) {
          is_in_one_merge = (low >> (merge + 1)) == ((low + gap) >> (merge + 1))
          if is_in_one_merge { exchanges.push((u32(low), u32(low + gap))) }
        }
      }
    }
  }

  exchanges
}

// Looks for anyone who has two reviews of one product. A shuffle is proved not to add one, so only
// the real history has to be checked.
import ./codes { code_count }
import ./ranked { Bits }
import ./timeline { History, Timeline }

pub fn has_repeat(timeline: Timeline, history: History) -> Bool {
  proved require timeline.is_in_step(history.slots, history.codes)

  // A slot is in doubt if another in its run has the same code.
  var in_doubt = Bits.new(timeline.layout.slot_count), last_ends = List.filled(code_count, u32(0))
  for class in timeline.layout.classes_from(2) {
    for i in 0..class.size {
      start = class.owner(i).start
      for slot in start..start + class.count {
        last_end = replace(edit last_ends[history.codes[slot]], slot + 1)
        if last_end > start {
          in_doubt.add(last_end - 1)
          in_doubt.add(slot)
        }
      }
    }
  }

  var seen = Set<(u32, u32)>()
  for review, slot in history.slots {
    if not in_doubt.has(slot) { continue }
    key = (timeline.layout.owner(slot).rank, timeline.products[review])
    if seen.has(key) { return true }
    seen.add(key)
  }

  false
}

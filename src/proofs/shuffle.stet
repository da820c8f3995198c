// Why each swap keeps a shuffle's rules.
part of shuffle

// `slots` are the same as `was`, but for their order in `start..end`.
spec fn is_mixed(slots: [u32], was: [u32], start: Int, end: Int) -> Bool {
  0 <= start <= end <= slots.size
    and slots.size == was.size
    and (every i in 0..slots.size { start <= i < end or slots[i] == was[i] })
    and is_permutation(slots[start..end], was[start..end])
}

proof fn swap_stays_mixed(slots: [u32], was: [u32], start: Int, end: Int, i: Int, j: Int) {
  require is_mixed(slots, was, start, end), start <= i < end, start <= j < end
  claim is_mixed(slots.swapped(i, j), was, start, end)

  prove slots.swapped(i, j)[start..end] == slots[start..end].swapped(i - start, j - start)

  permutation_swapped(slots[start..end], i - start, j - start)
}

proof fn swap_stays_in_step(timeline: Timeline, slots: [u32], codes: [Code], i: Int, j: Int) {
  require timeline.is_in_step(slots, codes), 0 <= i < slots.size, 0 <= j < slots.size
  claim timeline.is_in_step(slots.swapped(i, j), codes.swapped(slots[i], slots[j]))
}

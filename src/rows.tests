const usual = Columns { reviewer: 0, product: 1, time: 2, rating: 3, count: 4 }

fn is_read_quickly(text: Str) -> Bool {
  var starts = List<u32>(), found = List<Row>()
  read_quickly(text, usual, edit starts, edit found)
}

test "ordinary rows are read quickly" {
  row = "ann,mug,{each("2026-11-11T08:30:00Z", "2026-11-11", "1794385800")},5{each("\n", "\r\n")}"
  expect is_read_quickly(row.repeat(each(1, 9)))
}

test "anything else is left to the library" {
  odd = each(
    "\n",
    "ann,mug,1970-01-01T00:00:07Z,5",
    "\"ann\",mug,1970-01-01T00:00:07Z,5\n",
    "a\rb,mug,1970-01-01T00:00:07Z,5\n",
    "ann,mug,1970-01-01T00:00:07Z\n5,ann,mug,1970-01-01T00:00:07Z,5\n",
    " ,mug,1970-01-01T00:00:07Z,5\n",
    "ann,,1970-01-01T00:00:07Z,5\n",
    "ann,mug,1970-01-01T00:00:07Z,6\n",
    "ann,mug,2026-11-11T08:30:61Z,5\n",
  )
  expect not is_read_quickly("ann,mug,2026-11-11T08:30:00Z,5\n{odd}")
}

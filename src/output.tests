const only_count = Footer { count: "21 files would change owners.", notes: [] }

test "a list is long if it doesn't fit on the screen with the question" {
  expect not is_long(List.filled(21, "a"), only_count, columns: 80, rows: 24)
  expect is_long(List.filled(22, "a"), only_count, columns: 80, rows: 24)
  expect not is_long([], only_count, columns: 80, rows: 1)
}

test "a line that wraps counts as several" {
  expect not is_long(List.filled(11, "a".repeat(80)), only_count, columns: 80, rows: 24)
  expect is_long(List.filled(11, "a".repeat(81)), only_count, columns: 80, rows: 24)
}

test "the notes take rows from the list, but never send an empty one to the pager" {
  footer = Footer { ..only_count, notes: ["a", "a".repeat(81)] }
  expect not is_long(List.filled(18, "a"), footer, columns: 80, rows: 24)
  expect is_long(List.filled(19, "a"), footer, columns: 80, rows: 24)
  expect not is_long([], footer, columns: 80, rows: 1)
}

test "the count and the question take three rows, however narrow the screen is" {
  expect not is_long(List.filled(21, "a"), only_count, columns: 20, rows: 24)
  expect is_long(List.filled(22, "a"), only_count, columns: 20, rows: 24)
}

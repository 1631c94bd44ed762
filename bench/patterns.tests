// A buffer with no gaps would copy thousands of bytes for each one that these sessions add.
test "no pattern copies more than a packed memory array should" {
  set_time_limit(120s)
  var session = Session.new()
  pattern = each(Pattern.all)
  session.run(pattern, 5000)
  levels = F64(session.region.capacity().bit_width())

  // Single bytes crowd the smallest windows too, which longer fragments skip.
  (moving_divisor, copying_divisor) = if pattern is :keystrokes | :tightest {
    (4.0, 1.5)
  } else {
    (6.0, 4.0)
  }

  expect session.moves_per_byte() <= levels * levels / moving_divisor
  expect session.copies_per_byte() <= levels * levels / copying_divisor
}

test "everyday patterns copy only a few bytes for each one added" {
  set_time_limit(120s)
  var session = Session.new()
  session.run(
    each(
      :append, :prepend, :scattered, :typing, :same_spot, :many_cursors, :grow_one, :mixed_edits,
      :queue,
    ),
    5000,
  )
  expect session.moves_per_byte() <= 8.0 and session.copies_per_byte() <= 16.0
}

test "everyday moves copy only a few bytes for each one moved, even with edits inside them" {
  set_time_limit(120s)
  var session = Session.new()
  session.run(
    each(
      :rows_to_end, :rows_to_start, :rows_anywhere, :rows_one_down, :rows_pasted, :chapters,
      :chapters_edited,
    ),
    5000,
  )
  expect session.moves_per_byte() <= 12.0 and session.copies_per_byte() <= 24.0
}

test "each limit can be reached" {
  expect capacity((1 << 48) - 1) == (1 << 48) - 1
  expect next_id((1 << 32) - 1) == u32.max_value()

  var total = Int.max_value() - (1 << 55)
  add(edit total, 1 << 55)
  expect total == Int.max_value()
}

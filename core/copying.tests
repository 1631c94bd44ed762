fn counting(size: Size) -> List<u8> { List.filled_by(size, i => u8(1 + i % 255)) }

test "a write of any size gives the source's bytes" {
  size = each(0..=2 * block_size)
  var target = List.filled(size, u8(0))
  write(edit target, counting(size))
  expect target == counting(size)
}

test "a spill copies the fragment, and goes no further than a block" {
  size = each(0..=2 * block_size)
  var target = List.filled(300, u8(0))
  spill(edit target, 5, counting(300), 9, size)
  expect target[5..5 + size] == counting(300)[9..9 + size]
  expect (target[..5] + target[5 + max(size, block_size)..]).all(byte => byte == 0)
}

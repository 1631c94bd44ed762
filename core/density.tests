const megabyte = 1 << 20
const no_extra = Extra { size: 0 }

test is_sparse_enough {
  // A small window can be nearly full.
  10, 12, megabyte                        => true
  10, 11, megabyte                        => false
  10, 10, megabyte                        => false
  13, 12, megabyte                        => false

  // Halfway up the levels, the limit is about three quarters.
  760, 1000, megabyte                     => true
  770, 1000, megabyte                     => false

  // The whole region can be about half full.
  megabyte / 2, megabyte, megabyte        => true
  megabyte * 53 / 100, megabyte, megabyte => false
}

test "a region that has just grown is sparse enough" (size: u32) {
  capacity = capacity_for(weight(size))
  expect is_sparse_enough(weight(size), capacity, capacity)
}

test "free bytes are shared in proportion to weight" {
  // Fragments of 10 and 30 bytes, then the spot, and then one of 40, with as much again to spare.
  spread = Spread.new(Load { before: 40, needed: 20, after: 40 }, no_extra, 200)
  expect spread.offset(0, 10) == 5 and spread.offset(10, 30) == 35 and spread.offset(40, 40) == 140
}

test "extra room goes to the spot, and the rest is shared as usual" {
  spread = Spread.new(Load { before: 40, needed: 20, after: 40 }, Extra { size: 50 }, 250)
  expect spread.offset(0, 10) == 5 and spread.offset(10, 30) == 35 and spread.offset(40, 40) == 190
}

test "a huge window is spread without overflow" {
  huge = 1 << 54
  spread = Spread.new(Load { before: 0, needed: huge, after: huge }, no_extra, 4 * huge)
  expect spread.offset(0, huge) == 2 * huge + huge / 2
  expect Spread.new(Load { before: 0, needed: 1, after: 1 }, no_extra, 4 * huge).offset(0, 1)
    < 4 * huge
}

test "a narrow spread agrees with the general one, up to the widest window" {
  load = Load { before: each(0, 1, 99_999), needed: each(1, 777), after: each(1, 150_000) }
  extra = Extra { size: each(0, 5000), lead: each(-16, 0, 1) }
  width = each(load.total() + extra.size, widest_narrow)
  narrow = NarrowSpread.new(load, extra, width)
  general = Spread.new(load, extra, width)
  for (preceding, size) in [(0, 0), (load.before / 2, 1), (load.before, load.after)] {
    expect narrow.offset(preceding, size) == general.offset(preceding, size)
  }
}

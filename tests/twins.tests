test "a region gives the plain version's answers" (
  capacity: u16,
  sizes: Sizes,
  seed: u32,
  label: u32,
) {
  set_time_limit(120s)
  var twins = Twins.new(capacity, sizes, seed, label)
  twins.append(seed % 150)
  for edits in [1, 10, 30, 200] {
    twins.burst(edits)
    twins.compare()
  }
}

test "a region gives the plain version's answers with sections too" (
  capacity: u16,
  sizes: Sizes,
  seed: u32,
) {
  set_time_limit(120s)
  var twins = Twins.new(capacity, sizes, seed)
  twins.append(seed % 150)
  for longest in [1, 3, 70] {
    for edits in 0..8 {
      twins.burst(edits)
      for _ in 0..3 { twins.rearrange(longest) }
    }

    twins.compare()
  }
}

// A run only gets room once it has needed many respacings, and clearing has to forget it.
test "a region gives the plain version's answers through steady passes" (sizes: Sizes, seed: u32) {
  set_time_limit(120s)
  var twins = Twins.new(0, sizes, seed)
  for _ in 0..2 {
    twins.append(300)
    for _ in 0..3 { twins.pass(150) }
    twins.compare()
    twins.clear()
  }
}

test "a cleared region gives a new plain version's answers" (
  capacity: u16,
  sizes: Sizes,
  seed: u32,
) {
  set_time_limit(120s)
  var twins = Twins.new(capacity, sizes, seed)
  for count in [seed % 150, seed % 7, 100] {
    twins.append(count)
    for _ in 0..4 {
      twins.burst(10)
      twins.rearrange(20)
    }

    twins.compare()
    twins.clear()
    twins.compare()
  }
}

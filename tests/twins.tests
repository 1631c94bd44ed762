test "a region gives the plain version's answers" (
  capacity: u16,
  sizes: Sizes,
  seed: u32,
  label: u32,
) {
  set_time_limit(120s)
  var twins = Twins.new(capacity, sizes, seed, label)
  twins.append(seed % 150)
  for edits in [1, 10, 30, 200] {
    twins.burst(edits)
    twins.compare()
  }
}

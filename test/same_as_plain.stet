// Compares a region with its plain version, on documents as large as the renderer's.

import ../tests/twins { Sizes, Twins }

table fragments_to_append(sizes: Sizes) -> Size {
  :page               => 200_000
  :tiny or :up_to_300 => 20_000
  :around_64k         => 2000
}

fn main() {
  for sizes in Sizes.all {
    var twins = Twins.new(0, sizes, 1)
    count = fragments_to_append(sizes)
    twins.append(count)
    for _ in 0..4 {
      for burst in 0..count / 16 {
        twins.burst(if burst % 1000 == 0 { 5000 } else { burst % 30 })
      }

      twins.compare()
    }

    for _ in 0..4 { twins.pass(count / 8) }
    for turn in 0..count / 4 {
      twins.rearrange(if turn % 500 == 0 { count / 20 } else { 8 })
      if turn % 4 == 0 { twins.burst(turn % 30) }
    }

    twins.compare()
    for next_count in [count / 10, 2 * count] {
      twins.clear()
      twins.append(next_count)
      for turn in 0..count / 16 {
        twins.burst(turn % 30)
        twins.rearrange(8)
      }

      twins.compare()
    }
  }
}

// Checks that a move's time goes by its section, and not by the page or the distance.

import fragments { Region, Section }
import ../../bench/moves/rotation { Rotation, fragment_count, row_length }
import ../checks { best_times, check }

const moves = 100_000

fn check_speed() {
  [together, apart] = best_times(5, () => {
    var (first, second) = (Rotation.new(), Rotation.new())
    [first.run(:in_one_call, moves), second.run(:one_by_one, moves)]
  })

  check(together <= apart * 4, "moves took {together}, against {apart} one by one")
}

// Moves a row from the front to the end and back, over empty fragments that all have its offset.
fn time_round_trips(count: Size) -> Duration {
  var page = Region.new()
  handles = page.insert_all(:first, List.filled(count, "".bytes))
  row = Section { first: handles[0], last: handles[row_length - 1] }
  [best] = best_times(5, () => {
    started = Clock.monotonic()
    for _ in 0..10_000 {
      page.move_section(row, :last)
      page.move_section(row, :first)
    }

    [Clock.monotonic() - started]
  })

  best
}

fn check_distance() {
  (near, far) = (time_round_trips(100), time_round_trips(fragment_count))
  check(far <= near * 10, "long moves took {far}, against {near} for short ones")
}

fn main() {
  check_speed()
  check_distance()
}

test "each time is the best of its own turns" {
  var turns: List<[Duration; 2]> = [[3s, 4s], [1s, 9s], [2s, 8s]]
  expect best_times(3, () => turns.remove(0)) == [1s, 4s] and turns.is_empty()
}

expect check(true, "all is well") succeeds
expect check(false, "a slot is lost") fails CheckFailed { reason: "a slot is lost" }

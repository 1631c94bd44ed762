// The helpers that the scripts in test/ and the programs in tests/timed/ share.

pub data CheckFailed { reason: Text }

CheckFailed is Shown {
  fn text(self) -> Text { @reason }
}

pub fn check(holds: Bool, reason: Str) {
  if not holds { fail CheckFailed { reason } }
}

// Returns the best of each of the times that a turn takes. The scripts run side by side, so any one
// turn may be slowed. Timing rivals within one turn gives them much the same conditions.
pub fn best_times<count, E>(
  turns: Size,
  take_turn: fn() -> [Duration; count] fails E,
) -> [Duration; count] fails E {
  require turns > 0

  var best = take_turn()
  for _ in 1..turns {
    for n, time in take_turn() { best[n] = min(best[n], time) }
  }

  best
}

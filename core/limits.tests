import runtime
import sim
import tasks

test "each limit can be reached" {
  expect capacity((1 << 48) - 1) == (1 << 48) - 1
  expect next_id((1 << 32) - 1) == u32.max_value()

  var total = Int.max_value() - (1 << 55)
  add(edit total, 1 << 55)
  expect total == Int.max_value()
}

table Limit | message: Str {
  bytes     | "a region can't have 2^48 bytes"
  fragments | "a region can't have 2^32 fragments"
  copying   | "a region can't copy 2^63 bytes in its life"
}

test "one past each limit panics, and names it even in a release" {
  sim.allow_panics(1)
  limit = each(Limit.all)
  expect tasks.isolated(() => match limit {
    :bytes => _ = capacity(1 << 48)
    :fragments => _ = next_id(1 << 32)
    :copying => {
      var total = Int.max_value()
      add(edit total, 1)
    }
  }) fails tasks.StopReport { reason: :panic, .. }

  expect runtime.last_stop()?.message == limit.message
}

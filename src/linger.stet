// How long to keep reading after the build has ended, if a process that it started still has a
// stream open. That may be a `tee` that's about to finish, or a server that never will.

const linger_time = 2s

pub type Linger { deadline: MonotonicTime? = none }

pub fn Linger.new() -> Linger { Linger {} }

// The time counts from the first call. It stands still while the live view's reader holds the
// runner up, since the writers are then held up too.
pub fn Linger.time_left(edit self, held_up_for: Duration) -> Duration {
  now = Clock.monotonic() - held_up_for
  deadline = @deadline else now + linger_time
  @deadline = deadline
  deadline - now
}

test "a leftover process has 2 s, apart from any time that the runner is held up" {
  var linger = Linger.new()
  expect linger.time_left(held_up_for: 5s) == 2s
  expect linger.time_left(held_up_for: 6s) == 3s
}

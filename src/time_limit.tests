// These tests hold fake builds to their limits, in simulated time. test/timeout.py has real ones.
import exec { FakeExec, FakeStreams, Script, Scripts }
import sim
import unix { SignalKind }
import ./keeper

with Exec, Scripts = FakeExec.new(), Net = FakeStreams.new()

// Starts a build that would run for `length`, and returns the signals that it has had by each of
// `times`. Like a recorder that's held up, it never collects the build's outcome.
fn signals_by(
  times: [Duration],
  limit: TimeLimit?,
  length: Duration,
  is_stubborn: Bool = false,
) -> List<List<SignalKind>> {
  sim.set_max_delay(0ms)
  Exec.register("make", Script { steps: [:sleep(length)], ignores_signals: is_stubborn })
  :started(child) = take exec.start(exec.any_program("make", []), exec.Start {
    group: :tree_until_exit,
  }) else panic("the fake has this program")

  began = Clock.monotonic()
  enforce_during(limit, ProcessTree { keeper: child.id() }, () => times.map(time => {
    expect tasks.sleep(began + time - Clock.monotonic()) is :woke
    Exec.signals.filter(signal => signal != keeper.stop_warning)
  }))
}

test "a build that ends within its limit is left alone, even if its end hasn't been noticed" {
  expect signals_by([2h], 1h, length: each(0s, 1s, 1h - 1ms)) == [[]]
  expect not Alarm.has_rung()
}

test "by default there's no limit" {
  expect signals_by([1000h], none, length: 2000h) == [[]]
  expect not Alarm.has_rung()
}

test "a build gets SIGTERM at its limit, and no more if that ends it" {
  limit: TimeLimit = each(250ms, 1s, 1h)
  expect signals_by([limit - 1ms, limit + 1ms, 3h], limit, length: 2h) == [[], [:term], [:term]]
  expect Alarm.has_rung()
}

test "one that ignores it gets SIGKILL 2 s later" {
  expect signals_by([2999ms, 3001ms], 1s, length: 1h, is_stubborn: true)
    == [[:term], [:term, :kill]]
  expect Alarm.has_rung()
}

test "one that ends by itself in those 2 s has still timed out" {
  expect signals_by([1h], 1s, length: each(1001ms, 2999ms), is_stubborn: true) == [[:term]]
  expect Alarm.has_rung()
}

test "the limit isn't waited for, or acted on, once the recording has ended" {
  began = Clock.monotonic()
  expect signals_by([1s], 1h, length: 2h) == [[]]
  expect Clock.monotonic() - began == 1s and Exec.signals == [] and not Alarm.has_rung()
}

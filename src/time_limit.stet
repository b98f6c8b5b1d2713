// Stops a build that runs too long. That's done in a task of its own, so that it's on time even
// while the recorder is waiting for whoever reads the live view.
import tasks
import ./build { ProcessTree }
import ./log_format { TimeLimit }

// How long a build has between SIGTERM and SIGKILL.
const cleanup_time = 2s

// It rings when the build is found running at its limit.
pub shared port Alarm = Bell { ring, has_rung }

default Alarm = Bell {}

type Bell { was_rung: Bool = false }

const ringing = tasks.Notify.new()

fn Bell.ring(edit self) {
  @was_rung = true
  ringing.wake_all()
}

fn Bell.has_rung(self) -> Bool { @was_rung }

// Cancels the wait once the alarm has rung.
pub fn until_alarm<R>(wait: fn() -> R) -> R {
  tasks.cancel_when(wait, () => { _ = ringing.wait_until(() => Alarm.has_rung()) })
}

// Holds the build to any limit while `follow` runs. It's called as the build starts.
pub fn enforce_during<R, E>(
  limit: TimeLimit?,
  processes: ProcessTree,
  follow: fn() -> R fails E,
) -> R {
  time = limit else return follow()
  tasks.cancel_when(follow, () => {
    enforce(time, processes)
    _ = tasks.sleep(forever)  // Returning would cancel `follow`.
  })
}

fn enforce(limit: TimeLimit, processes: ProcessTree) {
  // A build only times out, or gets a signal, if it's found running after a wait for its limit.
  claim before Alarm.ring() { is_running_after(limit, _) returned true }
  claim before Exec.signal(_, _, _) { Alarm.ring called and last is_running_after returned true }

  // It's only killed once it has had SIGTERM, and 2 s to act on that.
  claim before Exec.signal(_, kind, _) {
    if kind is :kill {
      Exec.signal(_, :term, true) called
        and after Exec.signal(_, _, _) returned _ { is_running_after(2s, _) returned true }
    }
  }

  // Unless it's found to have ended, all of its processes get SIGKILL.
  claim is_running_after returned false or Exec.signal(_, :kill, true) called

  if not is_running_after(limit, processes) { return }
  Alarm.ring()
  processes.terminate()
  if is_running_after(cleanup_time, processes) { processes.kill() }
}

// This asks the system, since a recorder that's held up doesn't yet know that the build has ended.
fn is_running_after(time: Duration, processes: ProcessTree) -> Bool {
  claim result == (last Exec.has_ended returned false)

  tasks.sleep(time) is :woke and not processes.has_ended()
}

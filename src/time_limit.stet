// Stops a build that runs too long. That's done in a task of its own, so that it's on time even
// while the recorder is waiting for whoever reads the live view.
import tasks
import ./build { Group }
import ./log_format { TimeLimit }

// How long a build has between SIGTERM and SIGKILL.
const cleanup_time = 2s

// It rings when the build is found running at its limit.
pub shared port Alarm = Bell { ring, has_rung }

default Alarm = Bell {}

type Bell { was_rung: Bool = false }

const ringing = tasks.Notify.new()

fn Bell.ring(edit self) {
  @was_rung = true
  ringing.wake_all()
}

fn Bell.has_rung(self) -> Bool { @was_rung }

// Cancels the wait once the alarm has rung.
pub fn until_alarm<R>(wait: fn() -> R) -> R {
  tasks.cancel_when(wait, () => { _ = ringing.wait_until(() => Alarm.has_rung()) })
}

// Holds the build to any limit while `follow` runs. It's called as the build starts.
pub fn enforce_during<R, E>(limit: TimeLimit?, group: Group, follow: fn() -> R fails E) -> R {
  time = limit else return follow()
  tasks.cancel_when(follow, () => {
    enforce(time, group)
    _ = tasks.sleep(forever)  // Returning would cancel `follow`.
  })
}

fn enforce(limit: TimeLimit, group: Group) {
  if not is_running_after(limit, group) { return }
  Alarm.ring()
  group.signal(:term)
  if is_running_after(cleanup_time, group) { group.signal(:kill) }
}

// This asks the system, since a recorder that's held up doesn't yet know that the build has ended.
fn is_running_after(time: Duration, group: Group) -> Bool {
  tasks.sleep(time) is :woke and not group.has_ended()
}

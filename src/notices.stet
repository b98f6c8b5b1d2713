// The runner's messages on standard error during a run. After `2>&1` they go to the live view's
// reader. If that's stuck, `Log.line` blocks every task, and so would block a time limit too.
import io
import tasks
import ./log_format { TimeLimit }

const patience = 2s

// What becomes of a message if standard error has no room for it.
pub type Notices = wait_for_room | drop_if_stuck

pub fn Notices.under(limit: TimeLimit?) -> Notices {
  if limit is none { :wait_for_room } else { :drop_if_stuck }
}

pub fn Notices.print(self, line: LogLine) {
  match self {
    :wait_for_room => Log.line(line)
    :drop_if_stuck => print_or_drop("{line}")
  }
}

fn print_or_drop(line: Str) {
  :ok(stderr) = Exec.standard_stream(:error) else return io.print_error(line)
  _ = tasks.limit_waits(patience, () => Net.write(stderr, "{line}\n"))
}

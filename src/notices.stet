// The runner's messages on standard error, during a run that has a time limit. After `2>&1` they go
// to the live view's reader. If that's stuck, `Log.line` would block every task, and so the limit.
import io
import tasks

const patience = 2s

// The line is dropped if there's no room for it in time.
pub fn print(line: Str) {
  :ok(stderr) = Exec.standard_stream(:error) else return io.print_error(line)
  _ = tasks.limit_waits(patience, () => Net.write(stderr, "{line}\n"))
}

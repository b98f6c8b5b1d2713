// A second copy of this program, which is the parent of the build's first process.
//
// The runtime tracks the build's processes, so that they die with the runner. But it also kills
// them if the process at their top dies of a signal, or has been sent one. So the keeper is at the
// top, and exits normally however the build ends.
import exec
import io
import json { Json }
import net
import sockets { SignalQueue }
import system
import tasks
import unix { SignalKind }
import ./log_format { Outcome, Signal }

// The keeper's arguments are this, the paths of the two terminals, and the build's command.
pub const flag = "--keeper"

// The keeper gets this just before the runtime is asked to send the build SIGTERM. Its number is
// lower than SIGTERM's, so it's still first if both are waiting.
pub const stop_warning: SignalKind = :usr2

// It writes these on its standard output, a line for each.
pub type Report = started(GroupId) | ended(Outcome) | failed(Text)

pub Report is Json

pub type GroupId = Int where it > 1

data Failure { message: Text }

pub fn keep(out: Setting, err: Setting, command: [Text]) {
  // None of these may end it, whoever sends them.
  caught = SignalKind.all.filter(signal => signal.can_be_received and signal != :chld)
  sockets.receive_signals(caught, signals => {
    options = exec.Start {
      input: :inherit,
      output: :conn(open_terminal(out)),
      error: :conn(open_terminal(err)),
      passes_inherited_fds: true,
      group: :new_session,
    }

    match take exec.start(exec.any_program(command[0], command[1..]), options) {
      :started(child) => follow(child, signals)
      :failed(:missing | :not_folder) => report(:ended(:not_found))
      :not_runnable | :failed(:denied | :is_folder) => report(:ended(:not_runnable))
      :failed(cause) => fail Failure { message: "can't start {command[0]}: {cause}" }
    }
  }) catch Failure(failure) {
    report(:failed(failure.message))
  }
}

fn open_terminal(path: Setting) -> net.ConnId {
  name = path.after_prefix("/dev/pts/") else fail Failure { message: "{path} isn't in /dev/pts" }
  match take Exec.open_stream("/dev/pts/{name}", :both) {
    :ok(terminal) => terminal.into_id()
    :failed(cause) => fail Failure { message: "can't open {path}: {cause}" }
  }
}

fn follow(child: exec.Child, signals: SignalQueue) {
  group = GroupId(Exec.pid(child))
  report(:started(group))

  loop {
    (ending, received) = tasks.race(() => exec.wait_for_end(child), () => signals.next())

    // A paused process can't act on its SIGTERM until it's continued. That waits for the keeper's
    // own, which comes last.
    if (received else signals.next(0s)) == stop_warning {
      _ = signals.next(1s)
      _ = ProcessControl.signal_group(group, :cont)
    }

    match ending {
      :exited(code) => return report(:ended(:exited(u8(code))))
      :killed(signal) => return report(:ended(:killed(Signal(signal))))
      :timed_out => {}
      :gone => panic("nothing else waits for the build")
    }
  }
}

fn report(news: Report) { io.write_stdout("{json.encode(news)}\n") }

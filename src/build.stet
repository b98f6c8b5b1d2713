// A running build, and its two pseudo-terminals.
import exec
import net
import tasks
import unix { SignalKind }
import ./layout
import ./log_format { Outcome, Signal }
import ./readings { Micros, OutputMode, Reading, Stream }

// The system wouldn't do something that the runner needs.
pub data Error { message: LogLine }

pub type Started = running(Build) | refused(Outcome)

pub type Build {
  child: exec.Child,
  out: Pty,
  err: Pty,
  started_at: MonotonicTime,
  pub readonly outcome: Outcome? = none,
}

type Pty {
  master: net.Conn,
  // This is held open while the build runs. Otherwise the master would end if the build closed the
  // stream, and what it wrote after opening the terminal again by its name would be lost.
  slave: net.Conn,
  is_open: Bool = true,
  mode: OutputMode = :exact,  // As it was when it was last looked at.
}

const rows = 24
const max_read_bytes = 1 << 16

// Tools cut their status lines to fit, so the terminals are wide unless someone is watching.
fn columns() -> Int {
  :ok(width, _) = Terminal.size(:output) else return 200
  if width > layout.margin_width { width - layout.margin_width } else { 200 }
}

fn Pty.open() -> Pty {
  (master, slave) = match take Exec.open_terminal(rows, columns()) {
    :ok(master, slave) => (master, slave)
    :failed(cause) => fail Error { message: "can't open a pseudo-terminal: {cause}" }
  }

  // Without this, the terminal would put a carriage return before each line feed. Either flag
  // would do, but a build may turn one of them back on.
  var modes = exec.TerminalModes {}
  modes.set([:opost, :onlcr], false)
  if Exec.set_modes(slave, modes) is :failed(cause) {
    fail Error { message: "can't set up a pseudo-terminal: {cause}" }
  }

  Pty { master, slave }
}

// Programs that see a terminal also look at TERM before they use color. Some start a pager too,
// which would wait for a key forever.
fn variables() -> List<exec.EnvVar> {
  var settings: List<exec.EnvVar> = [
    exec.EnvVar { name: "PAGER", value: "cat" },
    exec.EnvVar { name: "GIT_PAGER", value: "cat" },
  ]
  term = Env.get("TERM") else ""
  if term == "" or term == "dumb" {
    settings.push(exec.EnvVar { name: "TERM", value: "xterm-256color" })
  }

  settings
}

pub fn start(program: Str, arguments: [Text]) -> Started {
  out = Pty.open()
  err = Pty.open()
  options = exec.Start {
    input: :inherit,
    output: :conn(out.slave.id()),
    error: :conn(err.slave.id()),
    passes_inherited_fds: true,  // Make's jobserver needs them.
    // A build that's stopped takes its processes with it. One that ends may leave a compile server.
    group: :tree_until_exit,
    settings: variables(),
  }

  started_at = Clock.monotonic()
  match take exec.start(exec.any_program(program, arguments), options) {
    :started(child) => :running(Build { child, out, err, started_at })
    :failed(:missing | :not_folder) => :refused(:not_found)
    :not_runnable | :failed(:denied | :is_folder) => :refused(:not_runnable)
    :failed(cause) => fail Error { message: "can't start {program}: {cause}" }
  }
}

pub fn Build.now(self) -> Micros { Micros((Clock.monotonic() - @started_at).micros()) }

// Whether any process could still write to either stream.
pub fn Build.is_open(self) -> Bool { @out.is_open or @err.is_open }

// Reads what the stream has now, without waiting. Linux finishes moving a terminal's pending bytes
// before it says that there are none, so an empty reading can be trusted.
pub fn Build.read(edit self, stream: Stream) -> Reading {
  edit pty = if stream is :out { @out } else { @err }
  var bytes = List<u8>()
  if pty.is_open {
    match Net.read_some(pty.master, edit bytes, max_read_bytes) {
      :ok(_) => {}
      :closed => pty.is_open = false
      :broken => fail Error { message: "can't read the build's terminal" }
    }
  }

  Reading { stream, at: @now(), bytes }
}

// Returns the mode of the stream's terminal, if the build has changed it since the last call.
pub fn Build.changed_mode(edit self, stream: Stream) -> OutputMode? {
  edit pty = if stream is :out { @out } else { @err }
  mode: OutputMode = match Exec.modes(pty.master) {
    :ok(modes) if not modes.has(:opost) => :exact
    :ok(modes) => if modes.has(:onlcr) { :adds_cr } else { :other }
    :failed(cause) => fail Error {
      message: "can't read the modes of the build's terminal: {cause}",
    }
  }

  if replace(edit pty.mode, mode) == mode { none } else { mode }
}

pub fn Build.signal(self, signal: SignalKind) {
  if @outcome is none { @group().signal(signal) }
}

// The build's process group, which one task can stop while another reads the build.
pub data Group { leader: exec.ChildId }

pub fn Build.group(self) -> Group { Group { leader: @child.id() } }

pub fn Group.has_ended(self) -> Bool { Exec.has_ended(@leader) }

// Signals the whole group, as a terminal does at Ctrl-C.
pub fn Group.signal(self, signal: SignalKind) {
  // These only fail if the build has just ended. One that's paused can't act until it's continued.
  _ = Exec.signal(@leader, signal, true)
  _ = Exec.signal(@leader, :cont, true)
}

// Stops the build, and gives it a moment to remove the files that it was halfway through.
pub fn Build.abandon(take self) { _ = exec.stop(@child, :term, 2s) }

// Waits until a stream may have something to read, or the build ends, which sets `outcome`.
pub fn Build.wait(edit self) {
  var targets = List<exec.Awaited>()
  if @outcome is none { targets.push(:child(@child.id())) }
  if @out.is_open { targets.push(:readable(@out.master.id())) }
  if @err.is_open { targets.push(:readable(@err.master.id())) }
  may_have_ended = match Exec.wait_for_any(targets) {
    :ready(indexes) => indexes.has(0)
    :unknown => tasks.sleep(1ms) is :woke
    :timed_out | :canceled | :malformed => false
  }

  if may_have_ended and @outcome is none { @collect_outcome() }
}

fn Build.collect_outcome(edit self) {
  // The build may only have been paused, so this can't wait for long.
  @outcome = match tasks.limit_waits(1ms, () => exec.wait_for_end(@child)) {
    :exited(code) => :exited(u8(code))
    :killed(signal) => :killed(Signal(signal))
    :timed_out => return
    :gone => panic("nothing else waits for the build")
  }

  Net.close(@out.slave)
  Net.close(@err.slave)
}

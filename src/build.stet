// A running build, and its two pseudo-terminals.
import exec
import json
import net
import streams
import system
import tasks
import unix { SignalKind }
import ./keeper { GroupId, Report }
import ./layout
import ./log_format { Outcome }
import ./readings { Micros, OutputMode, Reading, Stream }

// The system wouldn't do something that the runner needs.
pub data Error { message: LogLine }

pub type Started = running(Build) | refused(Outcome)

pub type Build {
  keeper: Keeper,
  group_id: GroupId,  // The process group that the build's first process leads.
  out: Pty,
  err: Pty,
  started_at: MonotonicTime,
  pub readonly outcome: Outcome? = none,
}

// The process that started the build. It ends when the build does.
type Keeper { child: exec.Child, pipe: net.ConnId, reports: streams.LineReader }

type Pty {
  master: net.Conn,
  // This is held open while the build runs. Otherwise the master would end if the build closed the
  // stream, and what it wrote after opening the terminal again by its name would be lost.
  slave: net.Conn,
  is_open: Bool = true,
  mode: OutputMode = :exact,  // As it was when it was last looked at.
}

const rows = 24
const max_read_bytes = 1 << 16

// Tools cut their status lines to fit, so the terminals are wide unless the runner is on one.
fn columns() -> Int {
  :ok(width, _) = Terminal.size(:output) else return 200
  if width > layout.margin_width { width - layout.margin_width } else { 200 }
}

fn Pty.open() -> Pty {
  (master, slave) = match take Exec.open_terminal(rows, columns()) {
    :ok(master, slave) => (master, slave)
    :failed(cause) => fail Error { message: "can't open a pseudo-terminal: {cause}" }
  }

  // Without this, the terminal would put a carriage return before each line feed. Either flag
  // would do, but a build may turn one of them back on.
  var modes = exec.TerminalModes {}
  modes.set([:opost, :onlcr], false)
  if Exec.set_modes(slave, modes) is :failed(cause) {
    fail Error { message: "can't set up a pseudo-terminal: {cause}" }
  }

  Pty { master, slave }
}

fn Pty.path(self) -> Text {
  match take Exec.terminal_name(@slave) {
    :ok(path) => path
    :failed(cause) => fail Error { message: "can't name a pseudo-terminal: {cause}" }
  }
}

// Programs that see a terminal also look at TERM before they use color. Some start a pager too,
// which would wait for a key forever.
fn variables() -> List<exec.EnvVar> {
  var settings: List<exec.EnvVar> = [
    exec.EnvVar { name: "PAGER", value: "cat" },
    exec.EnvVar { name: "GIT_PAGER", value: "cat" },
  ]
  term = Env.get("TERM") else ""
  if term == "" or term == "dumb" {
    settings.push(exec.EnvVar { name: "TERM", value: "xterm-256color" })
  }

  settings
}

pub fn start(command: [Text]) -> Started {
  out = Pty.open()
  err = Pty.open()
  started_at = Clock.monotonic()
  var keeper = Keeper.start([out.path(), err.path()] + command)
  match keeper.next_report() {
    some(:started(group_id)) => :running(Build { keeper, group_id, out, err, started_at })
    some(:ended(outcome)) => :refused(outcome)
    some(:failed(message)) => fail Error { message: system.unquoted_line(message) }
    none => fail Error { message: "can't start {command[0]}: its keeper died" }
  }
}

fn Keeper.start(arguments: [Text]) -> Keeper {
  options = exec.Start {
    input: :inherit,
    output: :pipe,
    error: :inherit,
    passes_inherited_fds: true,  // Make's jobserver needs them.
    // A keeper that's stopped takes the build's processes with it. One that ends leaves them be.
    group: :tree_until_exit,
    settings: variables(),
  }

  match take exec.start(exec.any_program("/proc/self/exe", [keeper.flag] + arguments), options) {
    :started(child) => {
      pipe = Exec.stream(child, :output) else panic("its output is a pipe")
      Keeper { child, pipe, reports: streams.LineReader.new(system.no_limit) }
    }
    :not_runnable => fail Error { message: "can't start the build's keeper" }
    :failed(cause) => fail Error { message: "can't start the build's keeper: {cause}" }
  }
}

// Returns none if the keeper has died.
fn Keeper.next_report(edit self) -> Report? {
  has_line = @pipe.next_line(edit @reports) catch e {
    fail Error { message: "can't hear from the build's keeper: {e}" }
  }

  if has_line { json.try_decode<Report>(try @reports.line().utf8()) } else { none }
}

pub fn Build.now(self) -> Micros { Micros((Clock.monotonic() - @started_at).micros()) }

// Whether any process could still write to either stream.
pub fn Build.is_open(self) -> Bool { @out.is_open or @err.is_open }

// Reads what the stream has now, without waiting. Linux finishes moving a terminal's pending bytes
// before it says that there are none, so an empty reading can be trusted.
pub fn Build.read(edit self, stream: Stream) -> Reading {
  edit pty = if stream is :out { @out } else { @err }
  var bytes = List<u8>()
  if pty.is_open {
    match Net.read_some(pty.master, edit bytes, max_read_bytes) {
      :ok(_) => {}
      :closed => pty.is_open = false
      :broken => fail Error { message: "can't read the build's terminal" }
    }
  }

  Reading { stream, at: @now(), bytes }
}

// Returns the mode of the stream's terminal, if the build has changed it since the last call.
pub fn Build.changed_mode(edit self, stream: Stream) -> OutputMode? {
  edit pty = if stream is :out { @out } else { @err }
  mode: OutputMode = match Exec.modes(pty.master) {
    :ok(modes) if not modes.has(:opost) => :exact
    :ok(modes) => if modes.has(:onlcr) { :adds_cr } else { :other }
    :failed(cause) => fail Error {
      message: "can't read the modes of the build's terminal: {cause}",
    }
  }

  if replace(edit pty.mode, mode) == mode { none } else { mode }
}

// Passes a signal on to the build's process group, as a terminal does at Ctrl-C. The runtime isn't
// told, so the build can still end as it likes.
pub fn Build.signal_group(self, signal: SignalKind) {
  if @processes().has_ended() { return }  // Its number may be another group's by now.

  // These only fail if the build has just ended. One that's paused can't act until it's continued.
  _ = ProcessControl.signal_group(@group_id, signal)
  _ = ProcessControl.signal_group(@group_id, :cont)
}

// All of the build's processes, even those that have left its process group. One task can stop them
// while another reads the build.
pub data ProcessTree { keeper: exec.ChildId }

pub fn Build.processes(self) -> ProcessTree { ProcessTree { keeper: @keeper.child.id() } }

pub fn ProcessTree.has_ended(self) -> Bool { Exec.has_ended(@keeper) }

// These have the runtime signal all of them, and the build then hasn't ended until they've all
// gone. Signaling only fails if it has just ended.
pub fn ProcessTree.terminate(self) {
  @warn_keeper()
  _ = Exec.signal(@keeper, :term, true)
}

pub fn ProcessTree.kill(self) { _ = Exec.signal(@keeper, :kill, true) }

fn ProcessTree.warn_keeper(self) { _ = Exec.signal(@keeper, keeper.stop_warning, false) }

// Stops the build, and gives it a moment to remove the files that it was halfway through.
pub fn Build.abandon(take self) {
  @processes().warn_keeper()
  _ = exec.stop(@keeper.child, :term, 2s)
}

// Waits until a stream may have something to read, or the build may have ended, which returns true.
pub fn Build.wait(self) -> Bool {
  var targets = List<exec.Awaited>()
  if @outcome is none { targets.push(:child(@keeper.child.id())) }
  if @out.is_open { targets.push(:readable(@out.master.id())) }
  if @err.is_open { targets.push(:readable(@err.master.id())) }
  may_have_ended = match Exec.wait_for_any(targets) {
    :ready(indexes) => indexes.has(0)
    :unknown => tasks.sleep(1ms) is :woke
    :timed_out | :canceled | :malformed => false
  }

  may_have_ended and @outcome is none
}

// Sets `outcome` if the build has ended.
pub fn Build.collect_outcome(edit self) {
  // The keeper may only have been paused, so this can't wait for long.
  if tasks.limit_waits(1ms, () => exec.wait_for_end(@keeper.child)) is :timed_out { return }

  // If the keeper was killed before it could report, the runtime has killed the build.
  @outcome = if @keeper.next_report() is some(:ended(outcome)) { outcome } else { :killed(9) }
  Net.close(@out.slave)
  Net.close(@err.slave)
}

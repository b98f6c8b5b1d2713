// One stream's side of the merge: what has been read from it, and not yet passed on.
//
// A short line takes far more memory than its bytes, so pieces are only made into lines as those
// are wanted.
import ./announcements { announces_step }
import ./chains { Chains, Destination }
import ./lines { Assembler, Line }
import ./order { Stamp }

pub data Waiting { line: Line, is_step: Bool, begins_chain: Bool }

pub type Side {
  step_patterns: List<Text>,
  // How long a line may be held back. Only a live view has a limit, since a replay loses nothing by
  // waiting.
  pub readonly patience: Duration?,
  pub readonly horizon: Stamp,  // The earliest stamp that another piece could have.
  pub readonly is_finished: Bool = false,
  unread: Deque<Piece> = Deque(),
  assembler: Assembler = Assembler.new(),
  waiting: Deque<Waiting> = Deque(),
  // These are followed as lines end, so that one that's waiting for the other stream still counts.
  chains: Chains = Chains.new(),
}

type Piece { bytes: List<u8>, stamp: Stamp }

pub fn Side.new(horizon: Stamp, step_patterns: [Text], patience: Duration?) -> Side {
  Side { step_patterns, patience, horizon }
}

pub fn Side.add(edit self, bytes: [u8], stamp: Stamp) {
  if not bytes.is_empty() { @unread.push_back(Piece { bytes, stamp }) }
  @horizon = stamp
}

// This comes after a whole batch of pieces, since a line may only look overdue because the runner
// was late.
pub fn Side.catch_up(edit self, horizon: Stamp, is_finished: Bool) {
  @horizon = horizon
  @is_finished = is_finished
  @refill()
}

pub fn Side.has_line(self) -> Bool { not @waiting.is_empty() }

// Whether there's text that hasn't been passed on, even as a preview.
pub fn Side.has_text(self) -> Bool { @has_line() or @assembler.open_since() is not none }

// Whether the stream will never have another line.
pub fn Side.is_spent(self) -> Bool { @is_finished and not @has_line() }

pub fn Side.is_overdue(self, line: Stamp, extra: Duration = 0s) -> Bool {
  @patience is some(patience) and (@horizon.at - line.at) * 1us - extra >= patience
}

// The earliest stamp that the next line could have.
pub fn Side.frontier(self) -> Stamp { @waiting.first()?.line.began else @unassembled() }

// The same, for the lines after those that are waiting.
fn Side.unassembled(self) -> Stamp {
  @assembler.open_since() else @unread.first()?.stamp else @horizon
}

pub fn Side.next(edit self) -> Waiting {
  next = @waiting.pop_front() else panic("the caller has seen that there's a line")
  @refill()
  next
}

// Returns what the next chain leads to, given its first line's stamp, or none if it's too soon to
// tell.
pub fn Side.next_destination(edit self, began: Stamp) -> Destination? {
  while not @chains.has_answer() and @assemble_more() {}
  @chains.next(if @is_finished or @is_overdue(began) { none } else { @unassembled().at })
}

fn Side.refill(edit self) {
  while not @has_line() and @assemble_more() {}
}

// Returns false if there's nothing more to make a line of.
fn Side.assemble_more(edit self) -> Bool {
  if @unread.pop_front() is some(piece) {
    ended = @assembler.add(piece.bytes, piece.stamp)
    for line in take ended { @enqueue(line) }
  } else if @is_finished {
    @enqueue(@assembler.finish(@horizon) else return false)
  } else if @is_overdue(@unassembled()) {
    @enqueue(@assembler.preview() else return false)
  } else {
    return false
  }

  true
}

// A line that was redrawn is dropped, unless it announced a step, as Ninja's status line does, and
// hasn't been seen yet.
fn Side.enqueue(edit self, take line: Line) {
  stream = line.began.stream
  text = line.text()
  is_step = announces_step(@step_patterns, stream, text)
  if line.ending is :redrawn and (not is_step or line.was_previewed) { return }
  begins_chain = stream is :err and @chains.add(line, text, is_step)
  @waiting.push_back(Waiting { line, is_step, begins_chain })
}

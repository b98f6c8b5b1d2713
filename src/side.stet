// One stream's side of the merge: what has been read from it, and not yet passed on.
//
// A short line takes far more memory than its bytes, so pieces are only made into lines as those
// are wanted.
import ./announcements { announces_step }
import ./chains { Chains, Destination }
import ./lines { Assembler, Line, all_show, finished }
import ./order { Stamp }
import ./screen { Screen }

pub data Waiting { line: Line, is_step: Bool, begins_chain: Bool }

pub type Side {
  step_patterns: List<Text>,
  // How long a line may be held back. Only a live view has a limit, since a replay loses nothing by
  // waiting.
  pub readonly patience: Duration?,
  pub readonly horizon: Stamp,  // The earliest stamp that another piece could have.
  pub readonly is_finished: Bool = false,
  unread: Deque<Piece> = Deque(),
  assembler: Assembler = Assembler.new(),
  waiting: Deque<Waiting> = Deque(),
  // These are followed as lines end, so that one that's waiting for the other stream still counts.
  chains: Chains = Chains.new(),
  pub readonly stamps: ProofOnly<List<Stamp>> = proof_only([]),  // Those of all the pieces so far.
  pub readonly bytes: ProofOnly<List<u8>> = proof_only([]),  // And their bytes.
  assembled: ProofOnly<List<u8>> = proof_only([]),  // The bytes that the assembler has had.
  made: ProofOnly<List<Line>> = proof_only([]),  // The lines that were kept of those.
  // Those that `next` has returned.
  pub readonly passed_on: ProofOnly<List<Line>> = proof_only([]),
}
  // No byte or line is lost, repeated or moved.
  claim @bytes == @assembled + @unread.items().flat_map(piece => piece.bytes)
  claim @made == @passed_on + @waiting.items().map(each => each.line)
  // The lines are those that this stream's bytes make, with its last one once that's been ended.
  claim (@assembler.screen() == Screen {}.after(@assembled)
      and all_show(finished(@made), Screen {}.lines_of(@assembled)))
    or (@is_finished
      and @unread.is_empty()
      and @assembler.is_empty()
      and all_show(finished(@made), screen.all_lines(@assembled)))
  claim every line in @made { Screen {}.ever_has(line, @assembled) }
  // The waiting lines, the open one and the unread pieces are all in order.
  claim every j in 0..@waiting.size {
    every i in 0..j {
      @waiting.items()[i].line.began.precedes(@waiting.items()[j].line.began)
    }
  }
  claim every each in @waiting.items() {
    each.line.began.precedes(@assembler.open_since() else @unread.first()?.stamp else @horizon)
  }
  claim if @assembler.open_since() is some(began) {
    began.precedes(@unread.first()?.stamp else @horizon)
  }
  claim every j in 0..@unread.size {
    every i in 0..j { @unread.items()[i].stamp.precedes(@unread.items()[j].stamp) }
  }
  claim every piece in @unread.items() { piece.stamp.precedes(@horizon) }
  // A replay has no previews.
  claim if @patience is none {
    not @assembler.has_previewed()
      and every each in @waiting.items() { not each.line.was_previewed }
  }
  // None has a stamp that was made up.
  claim every each in @waiting.items() { each.line.was_previewed or @stamps.has(each.line.began) }
  claim if @assembler.open_since() is some(began) { @stamps.has(began) }
  claim every piece in @unread.items() { @stamps.has(piece.stamp) }

type Piece { bytes: List<u8>, stamp: Stamp }

pub fn Side.new(horizon: Stamp, step_patterns: [Text], patience: Duration?) -> Side {
  Side { step_patterns, patience, horizon }
}

pub fn Side.add(edit self, bytes: [u8], stamp: Stamp) {
  proved require not @is_finished and @horizon.precedes(stamp)

  claim @bytes == old @bytes + bytes and @keeps_promises_of(old self)

  if not bytes.is_empty() { @unread.push_back(Piece { bytes, stamp }) }
  @stamps = proof_only(@stamps + [stamp])
  @bytes = proof_only(@bytes + bytes)
  @horizon = stamp
}

// This comes after a whole batch of pieces, since a line may only look overdue because the runner
// was late.
pub fn Side.catch_up(edit self, horizon: Stamp, is_finished: Bool) {
  proved require (is_finished or not @is_finished) and @horizon.precedes(horizon)

  claim @keeps_promises_of(old self) and @is_caught_up()

  @horizon = horizon
  @is_finished = is_finished
  @refill()
}

// The frontier never goes back, and a stream that has nothing left never gets more.
pub spec fn Side.keeps_promises_of(self, earlier: Side) -> Bool {
  earlier.frontier().precedes(@frontier()) and if earlier.has_nothing_left() { @has_nothing_left() }
}

pub spec fn Side.has_input_of(self, other: Side) -> Bool {
  @bytes == other.bytes
    and @stamps == other.stamps
    and @horizon == other.horizon
    and @is_finished == other.is_finished
}

pub spec fn Side.has_nothing_left(self) -> Bool {
  @is_finished and @waiting.is_empty() and @assembler.is_empty() and @unread.is_empty()
}

// If the stream has a whole line, it's waiting.
pub spec fn Side.is_caught_up(self) -> Bool {
  @has_line() or if @is_finished { @has_nothing_left() } else { @unread.is_empty() }
}

pub fn Side.has_line(self) -> Bool { not @waiting.is_empty() }

// Whether there's text that hasn't been passed on, even as a preview.
pub fn Side.has_text(self) -> Bool { @has_line() or @assembler.open_since() is not none }

// Whether the stream will never have another line.
pub fn Side.is_spent(self) -> Bool { @is_finished and not @has_line() }

pub fn Side.is_overdue(self, line: Stamp, extra: Duration = 0s) -> Bool {
  @patience is some(patience) and (@horizon.at - line.at) * 1us - extra >= patience
}

// The earliest stamp that the next line could have.
pub fn Side.frontier(self) -> Stamp {
  claim result.stream == @horizon.stream

  @waiting.first()?.line.began else @unassembled()
}

// The same, for the lines after those that are waiting.
fn Side.unassembled(self) -> Stamp {
  @assembler.open_since() else @unread.first()?.stamp else @horizon
}

pub fn Side.next(edit self) -> Waiting {
  claim result.line.began == (old self).frontier()
  claim if @patience is none { not result.line.was_previewed }
  claim @passed_on == old @passed_on + [result.line] and @has_input_of(old self)
  claim @keeps_promises_of(old self) and @is_caught_up()

  next = @waiting.pop_front() else panic("the caller has seen that there's a line")
  prove @waiting.size == old @waiting.size - 1
  @passed_on = proof_only(@passed_on + [next.line])
  @refill()
  next
}

// Returns what the next chain leads to, given its first line's stamp, or none if it's too soon to
// tell.
pub fn Side.next_destination(edit self, began: Stamp) -> Destination? {
  claim @keeps_promises_of(old self)
  claim if (old self).is_caught_up() { @is_caught_up() }

  while not @chains.has_answer() and @assemble_more() {
    invariant if (old self).is_caught_up() { @is_caught_up() }
  }

  @chains.next(if @is_finished or @is_overdue(began) { none } else { @unassembled().at })
}

fn Side.refill(edit self) {
  claim @keeps_promises_of(old self) and @is_caught_up()

  while not @has_line() and @assemble_more() {}
}

// Returns false if there's nothing more to make a line of.
fn Side.assemble_more(edit self) -> Bool {
  claim @keeps_promises_of(old self)
  claim if not result or (old self).is_caught_up() { @is_caught_up() }

  ended: List<Line> = if @unread.pop_front() is some(piece) {
    proof screen.cut_anywhere(Screen {}, @assembled, piece.bytes)
    @assembled = proof_only(@assembled + piece.bytes)
    @assembler.add(piece.bytes, piece.stamp)
  } else if @is_finished {
    [@assembler.finish(@horizon) else return false]
  } else if @assembler.open_since() is some(began) and @is_overdue(began) {
    [@assembler.preview() else panic("a line is open")]
  } else {
    return false
  }

  spec lines = ended
  spec from = (old self).unassembled()
  spec to = @assembler.open_since() else @unread.first()?.stamp else @horizon
  prove every line in lines { Screen {}.ever_has(line, @assembled) }
  prove from.precedes(to)
  prove every line in lines { from.precedes(line.began) and line.began.precedes(to) }
  prove every line in lines { line.was_previewed or @stamps.has(line.began) }
  prove every j in 0..lines.size {
    every i in 0..j { lines[i].began.precedes(lines[j].began) }
  }

  prove every each in @waiting.items() { each.line.began.precedes(from) }
  for at, line in take ended {
    invariant every j in 0..@waiting.size {
      every i in 0..j {
        @waiting.items()[i].line.began.precedes(@waiting.items()[j].line.began)
      }
    }

    invariant @made == @passed_on + @waiting.items().map(each => each.line)
    invariant finished(@made) == finished(old @made) + finished(lines[..at])
    invariant every each in @made { Screen {}.ever_has(each, @assembled) }
    invariant @waiting.size >= old @waiting.size
    invariant every i in 0..@waiting.size {
      if i < old @waiting.size {
        @waiting.items()[i] == (old @waiting).items()[i]
      } else {
        lines[..at].has(@waiting.items()[i].line)
      }
    }

    if kept(line, @step_patterns, edit @chains) is some(next) {
      @made = proof_only(@made + [next.line])
      @waiting.push_back(next)
    }
  }

  true
}

// A line that was redrawn is dropped, unless it announced a step, as Ninja's status line does, and
// hasn't been seen yet.
fn kept(take line: Line, step_patterns: [Text], edit chains: Chains) -> Waiting? {
  claim if result is some(next) { next.line == line } else { line.ending is :redrawn }

  stream = line.began.stream
  text = line.text()
  is_step = announces_step(step_patterns, stream, text)
  if line.ending is :redrawn and (not is_step or line.was_previewed) { return none }
  begins_chain = stream is :err and chains.add(line, text, is_step)
  Waiting { line, is_step, begins_chain }
}

// `shown` are the first of the lines that these bytes make, with previews and redrawn lines among
// them.
pub spec fn are_lines_of(shown: [Line], bytes: [u8], are_all: Bool) -> Bool {
  whole = finished(shown)
  expected = screen.all_lines(bytes)
  (if are_all { whole.size == expected.size } else { whole.size <= expected.size })
    and all_show(whole, expected[..whole.size])
    and every line in shown { Screen {}.ever_has(line, bytes) }
}

pub proof fn passes_on_its_lines(side: Side) {
  claim are_lines_of(side.passed_on, side.bytes, side.has_nothing_left())

  screen.cut_anywhere(Screen {}, side.assembled, side.unread.items().flat_map(piece => piece.bytes))
}

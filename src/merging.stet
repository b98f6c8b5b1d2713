// Merges the two streams' lines, in the order that they were seen to begin.
import ./announcements { announces_step }
import ./chains { Chains, Destination }
import ./lines { Assembler, Line }
import ./order { Observer, Stamp }
import ./readings { PerStream, Reading, Stream }
import ./steps { Margin, is_clearly_before }

// `is_uncertain` means that the other stream has a line whose order with this one wasn't observed.
pub data Merged { line: Line, is_step: Bool, begins_chain: Bool, is_uncertain: Bool = false }

pub type Merger {
  step_patterns: List<Text>,
  // How long a line may be held back. Only a live view has a limit, since a replay loses nothing by
  // waiting.
  patience: Duration,
  observer: Observer = Observer.new(),
  sides: PerStream<Side> = PerStream { out: Side {}, err: Side {} },
  // These are followed as lines end, so that one that's waiting for the other stream still counts.
  chains: Chains = Chains.new(),
  is_finished: Bool = false,
}

type Side {
  assembler: Assembler = Assembler.new(),
  waiting: Deque<Merged> = Deque(),
  last_released: Stamp? = none,
}

pub fn Merger.new(step_patterns: [Text] = [], patience: Duration = forever) -> Merger {
  Merger { step_patterns, patience }
}

pub fn Merger.add(edit self, batch: [Reading]) {
  for reading in batch {
    stamp = @observer.stamp(reading)
    ended = @sides.of(reading.stream).assembler.add(reading.bytes, stamp)
    for line in take ended { @enqueue(line) }
  }

  // This comes after the whole batch, since a line may only look overdue because the runner was
  // late.
  for stream in Stream.all {
    if @sides.of(stream).assembler.open_since() is some(began) and @is_overdue(began) {
      if @sides.of(stream).assembler.preview() is some(line) { @enqueue(line) }
    }
  }
}

fn Merger.is_overdue(self, line: Stamp, extra: Duration = 0s) -> Bool {
  (@observer.now - line.at) * 1us - extra >= @patience
}

// Whether there's text that only more readings, even empty ones, can release.
pub fn Merger.is_holding_back(self) -> Bool {
  Stream.all.any(stream => {
    side = @sides.of(stream)
    not side.waiting.is_empty() or side.assembler.open_since() is not none
  })
}

// A line that was redrawn is dropped, unless it announced a step, as Ninja's status line does, and
// hasn't been seen yet.
fn Merger.enqueue(edit self, take line: Line) {
  stream = line.began.stream
  text = line.text()
  is_step = announces_step(@step_patterns, stream, text)
  if line.ending is :redrawn and (not is_step or line.was_previewed) { return }
  begins_chain = stream is :err and @chains.add(line, text, is_step)
  @sides.of(stream).waiting.push_back(Merged { line, is_step, begins_chain })
}

// Returns what the next chain leads to, given its first line's stamp, or none if it's too soon to
// tell.
pub fn Merger.next_destination(edit self, began: Stamp) -> Destination? {
  next_line_at = @sides.err.assembler.open_since()?.at else @observer.now
  @chains.next(if @is_finished or @is_overdue(began) { none } else { next_line_at })
}

// Says that there are no more readings, so that `next` holds nothing back.
pub fn Merger.finish(edit self) {
  for stream in Stream.all {
    now = @observer.next_stamp(stream)
    if @sides.of(stream).assembler.finish(now) is some(line) { @enqueue(line) }
  }

  @is_finished = true
}

// The earliest stamp that the stream's next line could have.
fn Merger.frontier(self, stream: Stream) -> Stamp {
  side = @sides.of(stream)
  side.waiting.first()?.line.began
    else side.assembler.open_since()
    else @observer.next_stamp(stream)
}

// Whether every line that `next` has yet to return is well clear of this one. A live view has to
// assume so in the end, and by then it has read far more than was waiting when this line arrived.
pub fn Merger.rest_is_clearly_after(self, line: Stamp, margin: Margin) -> Bool {
  @is_overdue(line, extra: margin) or Stream.all.all(stream => {
    (@is_finished and @sides.of(stream).waiting.is_empty())
      or is_clearly_before(line, @frontier(stream), margin)
  })
}

// Returns the next line, or none if it isn't known yet which that is, or whether it needs a mark.
pub fn Merger.next(edit self) -> Merged? {
  stream = try @earliest_waiting()
  began = @frontier(stream)
  other = @sides.of(stream.other())
  is_clear_of_next = began.is_known_before(@frontier(stream.other()))
  may_have_next = not other.waiting.is_empty() or not @is_finished
  is_unsettled = not is_clear_of_next and other.waiting.is_empty() and not @is_finished
  if is_unsettled and not @is_overdue(began) { return none }

  // Only the nearest line on each side matters. The others are further away in both directions.
  is_uncertain = (may_have_next and not is_clear_of_next)
    or (other.last_released is some(previous) and not previous.is_known_before(began))

  edit side = @sides.of(stream)
  side.last_released = began
  var merged = side.waiting.pop_front() else panic("this stream has a line")
  merged.is_uncertain = is_uncertain
  merged
}

fn Merger.earliest_waiting(self) -> Stream? {
  match (@sides.out.waiting.first()?.line.began.turn, @sides.err.waiting.first()?.line.began.turn) {
    (none, none) => none
    (some(out), some(err)) => if out < err { :out } else { :err }
    (some(_), none) => :out
    (none, some(_)) => :err
  }
}

// Merges the two streams' lines, in the order that they were seen to begin.
import ./lines { Assembler, Line }
import ./order { Observer, Stamp }
import ./readings { PerStream, Reading, Stream }

// `is_uncertain` means that the other stream has a line whose order with this one wasn't observed.
pub data Merged { line: Line, is_uncertain: Bool }

pub type Merger {
  observer: Observer = Observer.new(),
  sides: PerStream<Side> = PerStream { out: Side {}, err: Side {} },
  is_finished: Bool = false,
}

type Side {
  assembler: Assembler = Assembler.new(),
  waiting: Deque<Line> = Deque(),
  last_released: Stamp? = none,
}

pub fn Merger.new() -> Merger { Merger {} }

pub fn Merger.add(edit self, reading: Reading) {
  stamp = @observer.stamp(reading)
  edit side = @sides.of(reading.stream)
  for line in take side.assembler.add(reading.bytes, stamp) {
    if line.ending is not :redrawn { side.waiting.push_back(line) }
  }
}

// Says that there are no more readings, so that `next` holds nothing back.
pub fn Merger.finish(edit self) {
  for stream in Stream.all {
    edit side = @sides.of(stream)
    if side.assembler.finish() is some(line) { side.waiting.push_back(line) }
  }

  @is_finished = true
}

// The earliest stamp that the stream's next line could have.
fn Merger.frontier(self, stream: Stream) -> Stamp {
  side = @sides.of(stream)
  side.waiting.first()?.began else side.assembler.open_since() else @observer.next_stamp(stream)
}

// Returns the next line, or none if it isn't known yet which that is, or whether it needs a mark.
pub fn Merger.next(edit self) -> Merged? {
  stream = try @earliest_waiting()
  began = @frontier(stream)
  other = @sides.of(stream.other())
  is_clear_of_next = began.is_known_before(@frontier(stream.other()))
  has_next = not other.waiting.is_empty()
  if not is_clear_of_next and not has_next and not @is_finished { return none }

  // Only the nearest line on each side matters. The others are further away in both directions.
  is_uncertain = (has_next and not is_clear_of_next)
    or (other.last_released is some(previous) and not previous.is_known_before(began))

  edit side = @sides.of(stream)
  side.last_released = began
  Merged { line: side.waiting.pop_front() else panic("this stream has a line"), is_uncertain }
}

fn Merger.earliest_waiting(self) -> Stream? {
  match (@sides.out.waiting.first()?.began.turn, @sides.err.waiting.first()?.began.turn) {
    (none, none) => none
    (some(out), some(err)) => if out < err { :out } else { :err }
    (some(_), none) => :out
    (none, some(_)) => :err
  }
}

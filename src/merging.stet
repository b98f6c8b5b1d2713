// Merges the two streams' lines, in the order that they were seen to begin.
import ./chains { Destination }
import ./lines { Line }
import ./order { Observer, Stamp }
import ./readings { PerStream, Reading, Stream }
import ./side { Side, Waiting }
import ./steps { Margin, is_clearly_before }

// `is_uncertain` means that the other stream has a line whose order with this one wasn't observed.
pub data Merged { line: Line, is_step: Bool, begins_chain: Bool, is_uncertain: Bool }

pub type Merger {
  observer: Observer,
  sides: PerStream<Side>,
  last_released: PerStream<Stamp?> = PerStream { out: none, err: none },
}

pub fn Merger.new(step_patterns: [Text] = [], patience: Duration? = none) -> Merger {
  observer = Observer.new()
  sides = PerStream {
    out: Side(observer.next_stamp(:out), step_patterns, patience),
    err: Side(observer.next_stamp(:err), step_patterns, patience),
  }

  Merger { observer, sides }
}

pub fn Merger.add(edit self, batch: [Reading]) {
  for reading in batch {
    stamp = @observer.stamp(reading)
    @sides.of(reading.stream).add(reading.bytes, stamp)
  }

  @catch_up(false)
}

// Says that there are no more readings, so that `next` holds nothing back.
pub fn Merger.finish(edit self) { @catch_up(true) }

fn Merger.catch_up(edit self, is_finished: Bool) {
  @sides.out.catch_up(@observer.next_stamp(:out), is_finished)
  @sides.err.catch_up(@observer.next_stamp(:err), is_finished)
}

// Whether there's text that only more readings, even empty ones, can release.
pub fn Merger.is_holding_back(self) -> Bool { @sides.out.has_text() or @sides.err.has_text() }

// Whether a live view has waited as long as it may for what follows this line.
pub fn Merger.is_overdue(self, line: Stamp, extra: Duration = 0s) -> Bool {
  @sides.of(line.stream).is_overdue(line, extra)
}

// Returns what the next chain leads to, given its first line's stamp, or none if it's too soon to
// tell.
pub fn Merger.next_destination(edit self, began: Stamp) -> Destination? {
  @sides.err.next_destination(began)
}

// Whether every line that `next` has yet to return is well clear of this one.
pub fn Merger.rest_is_clearly_after(self, line: Stamp, margin: Margin) -> Bool {
  (@sides.out.is_spent() or is_clearly_before(line, @sides.out.frontier(), margin))
    and (@sides.err.is_spent() or is_clearly_before(line, @sides.err.frontier(), margin))
}

// Returns the next line, or none if it isn't known yet which that is, or whether it needs a mark.
pub fn Merger.next(edit self) -> Merged? {
  stream = try @earliest_waiting()
  began = @sides.of(stream).frontier()
  other = @sides.of(stream.other())
  is_clear_of_next = other.is_spent() or began.is_known_before(other.frontier())
  if not is_clear_of_next and not other.has_line() and not @is_overdue(began) { return none }

  // Only the nearest line on each side matters. The others are further away in both directions.
  is_uncertain = not is_clear_of_next
    or (@last_released.of(stream.other()) is some(previous) and not previous.is_known_before(began))

  @last_released.of(stream) = began
  Waiting { line, is_step, begins_chain } = @sides.of(stream).next()
  Merged { line, is_step, begins_chain, is_uncertain }
}

fn Merger.earliest_waiting(self) -> Stream? {
  match (@sides.out.has_line(), @sides.err.has_line()) {
    (false, false) => none
    (true, true) => if @sides.out.frontier().turn < @sides.err.frontier().turn {
      :out
    } else {
      :err
    }
    (true, false) => :out
    (false, true) => :err
  }
}

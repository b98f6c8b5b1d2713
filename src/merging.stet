// Merges the two streams' lines, in the order that they were seen to begin.
import ./chains { Destination }
import ./lines { Line }
import ./order { Observer, Stamp }
import ./readings { PerStream, Reading, Stream, bytes_of }
import ./side { Side, Waiting, are_lines_of, passes_on_its_lines }
import ./steps { Margin, is_clearly_before }

// `is_uncertain` means that the other stream has a line whose order with this one wasn't observed.
pub data Merged { line: Line, is_step: Bool, begins_chain: Bool, is_uncertain: Bool }

pub type Merger {
  observer: Observer,
  sides: PerStream<Side>,
  last_released: PerStream<Stamp?> = PerStream { out: none, err: none },
  pub readonly released: ProofOnly<List<Merged>> = proof_only([]),  // All that `next` has returned.
}
  // Unless both of two lines are marked, they're released in an order that was observed.
  claim every j in 0..@released.size {
    every i in 0..j {
      (@released[i].is_uncertain and @released[j].is_uncertain)
        or @released[i].line.began.is_known_before(@released[j].line.began)
    }
  }
  // That will hold for the lines that are still to come, too.
  claim every merged in @released {
    began = merged.line.began
    other = @sides.of(began.stream.other())
    merged.is_uncertain or other.has_nothing_left() or began.is_known_before(other.frontier())
  }
  claim every merged in @released {
    began = merged.line.began
    @last_released.of(began.stream) is some(last)
      and began.precedes(last)
      and last.precedes(@sides.of(began.stream).frontier())
  }
  // The stamps are those of real readings.
  claim every merged in @released {
    merged.line.was_previewed or order.describes(merged.line.began, @observer.history)
  }
  claim follows(@sides.out, @observer, :out) and follows(@sides.err, @observer, :err)
  claim @sides.out.passed_on == lines_under(:out, @released)
  claim @sides.err.passed_on == lines_under(:err, @released)
  claim @sides.out.is_finished == @sides.err.is_finished
  claim @sides.out.patience == @sides.err.patience

// The side has been given just what the observer has seen of its stream.
spec fn follows(side: Side, observer: Observer, stream: Stream) -> Bool {
  side.horizon == observer.next_stamp(stream)
    and side.bytes == bytes_of(observer.history, stream)
    and side.is_caught_up()
    and every stamp in side.stamps { order.describes(stamp, observer.history) }
}

spec fn lines_under(stream: Stream, all: [Merged]) -> [Line] {
  opaque
  all.filter(merged => merged.line.began.stream == stream).map(merged => merged.line)
}

proof fn one_more_line(all: [Merged], next: Merged) {
  spec stream = next.line.began.stream
  claim lines_under(stream, all + [next]) == lines_under(stream, all) + [next.line]
  claim lines_under(stream.other(), all + [next]) == lines_under(stream.other(), all)
}

// The lines that are released under a stream's name are those that its own bytes make, with their
// text and styles, whatever the other stream wrote in between. In the end, that's all of them.
pub proof fn lines_are_their_own_streams(merger: Merger, stream: Stream) {
  spec bytes = bytes_of(merger.observer.history, stream)
  claim are_lines_of(lines_under(stream, merger.released), bytes, merger.has_nothing_left())

  passes_on_its_lines(merger.sides.of(stream))
}

pub spec fn Merger.has_nothing_left(self) -> Bool {
  @sides.out.has_nothing_left() and @sides.err.has_nothing_left()
}

// However late the reads were, a line with no mark is in its true place among the other stream's.
pub proof fn unmarked_order_is_true(
  merger: Merger,
  read_times: [Int],
  above: Size,
  above_written: Int,
  below: Size,
  below_written: Int,
) {
  require above < below < merger.released.size
  require every i in 0..read_times.size {
    every j in 0..i { read_times[j] <= read_times[i] }
  }

  spec a = merger.released[above]
  spec b = merger.released[below]
  spec history = merger.observer.history

  require a.line.began.stream != b.line.began.stream
  require not a.line.was_previewed and not b.line.was_previewed  // The preview has its place.
  require order.is_possible(history, read_times, a.line.began.turn, above_written)
  require order.is_possible(history, read_times, b.line.began.turn, below_written)

  claim if not a.is_uncertain or not b.is_uncertain { above_written < below_written }

  // Merger's first claim says that their order is known.
  order.known_order_is_true(
    history, read_times, a.line.began, above_written, b.line.began, below_written,
  )
}

pub fn Merger.new(step_patterns: [Text] = [], patience: Duration? = none) -> Merger {
  observer = Observer.new()
  sides = PerStream {
    out: Side(observer.next_stamp(:out), step_patterns, patience),
    err: Side(observer.next_stamp(:err), step_patterns, patience),
  }

  Merger { observer, sides }
}

pub fn Merger.add(edit self, batch: [Reading]) {
  require not @is_finished()

  claim @history() == (old self).history() + batch and @keeps_promises_of(old self)

  for at, reading in batch {
    invariant @observer.history == old @observer.history + batch[..at]
    invariant every stream: Stream {
      side = @sides.of(stream)
      not side.is_finished
        and side.horizon.precedes(@observer.next_stamp(stream))
        and side.bytes == bytes_of(@observer.history, stream)
        and side.passed_on == (old @sides).of(stream).passed_on
        and side.keeps_promises_of((old @sides).of(stream))
        and every stamp in side.stamps { order.describes(stamp, @observer.history) }
    }

    stamp = @observer.stamp(reading)
    @sides.of(reading.stream).add(reading.bytes, stamp)
  }

  catch_up(edit @sides, @observer, false)
}

// Says that there are no more readings, so that `next` holds nothing back.
pub fn Merger.finish(edit self) {
  claim @is_finished() and @keeps_promises_of(old self)

  catch_up(edit @sides, @observer, true)
}

inline fn catch_up(edit sides: PerStream<Side>, observer: Observer, is_finished: Bool) {
  sides.out.catch_up(observer.next_stamp(:out), is_finished)
  sides.err.catch_up(observer.next_stamp(:err), is_finished)
}

pub spec fn Merger.is_replay(self) -> Bool { @sides.out.patience is none }

pub spec fn Merger.history(self) -> [Reading] { @observer.history }

// What `rest_is_clearly_after` said of the earlier one is still true.
pub spec fn Merger.keeps_promises_of(self, earlier: Merger) -> Bool {
  @is_replay() == earlier.is_replay() and every line: Stamp {
    every margin: Margin {
      if earlier.rest_is_clearly_after(line, margin) { @rest_is_clearly_after(line, margin) }
    }
  }
}

pub fn Merger.is_finished(self) -> Bool { @sides.out.is_finished }

// Whether there's text that only more readings, even empty ones, can release.
pub fn Merger.is_holding_back(self) -> Bool { @sides.out.has_text() or @sides.err.has_text() }

// Whether a live view has waited as long as it may for what follows this line.
pub fn Merger.is_overdue(self, line: Stamp, extra: Duration = 0s) -> Bool {
  @sides.of(line.stream).is_overdue(line, extra)
}

// Returns what the next chain leads to, given its first line's stamp, or none if it's too soon to
// tell.
pub fn Merger.next_destination(edit self, began: Stamp) -> Destination? {
  claim @keeps_promises_of(old self) and @is_finished() == (old self).is_finished()
  claim if @is_finished() { result is not none }

  @sides.err.next_destination(began)
}

// Whether every line that `next` has yet to return is well clear of this one.
pub fn Merger.rest_is_clearly_after(self, line: Stamp, margin: Margin) -> Bool {
  (@sides.out.is_spent() or is_clearly_before(line, @sides.out.frontier(), margin))
    and (@sides.err.is_spent() or is_clearly_before(line, @sides.err.frontier(), margin))
}

// Returns the next line, or none if it isn't known yet which that is, or whether it needs a mark.
pub fn Merger.next(edit self) -> Merged? {
  claim @released == if result is some(merged) { old @released + [merged] } else { old @released }
  claim if result is none and @is_finished() { @has_nothing_left() }
  claim @keeps_promises_of(old self) and @is_finished() == (old self).is_finished()
  claim if result is some(merged) and @is_replay() { not merged.line.was_previewed }
  claim if result is some(merged) {
    every line: Stamp {
      every margin: Margin {
        if (old self).rest_is_clearly_after(line, margin) {
          is_clearly_before(line, merged.line.began, margin)
        }
      }
    }
  }

  stream = try @earliest_waiting()
  began = @sides.of(stream).frontier()
  other = @sides.of(stream.other())
  is_clear_of_next = other.is_spent() or began.is_known_before(other.frontier())
  if not is_clear_of_next and not other.has_line() and not @is_overdue(began) { return none }

  // Only the nearest line on each side matters. The others are further away in both directions.
  is_uncertain = not is_clear_of_next
    or (@last_released.of(stream.other()) is some(previous) and not previous.is_known_before(began))

  @last_released.of(stream) = began
  Waiting { line, is_step, begins_chain } = @sides.of(stream).next()
  merged = Merged { line, is_step, begins_chain, is_uncertain }
  prove began.stream == stream and began.precedes(@sides.of(stream).frontier())
  prove every earlier in @released {
    if earlier.line.began.stream == stream { earlier.line.began.precedes(began) }
  }

  proof one_more_line(@released, merged)
  @released = proof_only(@released + [merged])
  merged
}

fn Merger.earliest_waiting(self) -> Stream? {
  match (@sides.out.has_line(), @sides.err.has_line()) {
    (false, false) => none
    (true, true) => if @sides.out.frontier().turn < @sides.err.frontier().turn {
      :out
    } else {
      :err
    }
    (true, false) => :out
    (false, true) => :err
  }
}

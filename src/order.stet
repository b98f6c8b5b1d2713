// What the readings show about the order in which the build wrote its bytes.
//
// The time of a read says little, since the bytes may have waited for a busy runner. But bytes were
// written before the read that found them, and after the last read that found their stream empty.
// Two pieces have a known order only if those two periods don't overlap.
import ./readings { Micros, PerStream, Reading, Stream }

// When a piece of a stream arrived. `turn` is its reading's position among all the readings, and
// `since` is the turn at which its stream was last found empty before that, or 0 if it never was.
pub data Stamp { stream: Stream, turn: Size, since: Size, at: Micros }

pub fn Stamp.is_known_before(self, later: Stamp) -> Bool {
  if @stream == later.stream { @turn <= later.turn } else { @turn < later.since }
}

// Whether `later` could be the stamp of the same piece, or of a later one of the same stream.
pub spec fn Stamp.precedes(self, later: Stamp) -> Bool {
  @stream == later.stream and @turn <= later.turn and @since <= later.since and @at <= later.at
}

// Stamps the readings, which it has to be given in the order that they were made.
pub type Observer {
  turns: Size = 0,
  empty_at: PerStream<Size> = PerStream { out: 0, err: 0 },
  pub readonly now: Micros = 0,
  pub readonly history: ProofOnly<List<Reading>> = proof_only([]),
}
  claim @turns == @history.size
  claim was_empty(@history, :out, @empty_at.out) and was_empty(@history, :err, @empty_at.err)

pub fn Observer.new() -> Observer { Observer {} }

pub fn Observer.stamp(edit self, reading: Reading) -> Stamp {
  require reading.at >= @now

  claim @history == old @history + [reading]
  claim describes(result, @history) and result.turn == old @history.size

  stamp = Stamp { ..@next_stamp(reading.stream), at: reading.at }
  if reading.bytes.is_empty() { @empty_at.of(reading.stream) = @turns }
  @turns += 1
  @now = reading.at
  @history = proof_only(@history + [reading])
  stamp
}

// The earliest stamp that the stream's next piece could get.
pub fn Observer.next_stamp(self, stream: Stream) -> Stamp {
  Stamp { stream, turn: @turns, since: @empty_at.of(stream), at: @now }
}

spec fn was_empty(history: [Reading], stream: Stream, turn: Int) -> Bool {
  turn == 0
    or (0 < turn < history.size
      and history[turn].stream == stream
      and history[turn].bytes.size == 0)
}

pub spec fn describes(stamp: Stamp, history: [Reading]) -> Bool {
  stamp.turn < history.size
    and history[stamp.turn].stream == stamp.stream
    and was_empty(history[..stamp.turn], stamp.stream, stamp.since)
}

// Whether a byte that was read at `turn` could really have been written at the time `written`, if
// the reads took place at `read_times`. This is all that's assumed of a terminal: a read can't find
// a byte before it's written, and can't come back empty while one is waiting.
pub spec fn is_possible(history: [Reading], read_times: [Int], turn: Int, written: Int) -> Bool {
  0 <= turn < history.size == read_times.size
    and written <= read_times[turn]
    and every earlier in 0..turn {
      if history[earlier].stream == history[turn].stream and history[earlier].bytes.size == 0 {
        read_times[earlier] < written
      }
    }
}

// However late the reads were, an order between the streams that's called known is the true one.
pub proof fn known_order_is_true(
  history: [Reading],
  read_times: [Int],
  a: Stamp,
  a_written: Int,
  b: Stamp,
  b_written: Int,
) {
  require every i in 0..read_times.size {
    every j in 0..i { read_times[j] <= read_times[i] }
  }

  require describes(a, history) and is_possible(history, read_times, a.turn, a_written)
  require describes(b, history) and is_possible(history, read_times, b.turn, b_written)

  claim if a.stream != b.stream and a.is_known_before(b) { a_written < b_written }
}

// What the runner observes of a build. Everything that's shown is worked out from these readings.

pub type Stream = out | err

pub fn Stream.other(self) -> Stream {
  if self is :out { :err } else { :out }
}

pub data PerStream<T> { out: T, err: T }

pub fn PerStream.of(self, stream: Stream) -> edit T {
  if stream is :out { @out } else { @err }
}

// The time since the build was started.
pub type Micros = Int where 0 <= it <= 1 << 53

// The result of one read of a stream's terminal. If `bytes` is empty, the read found nothing, which
// shows that all that the stream had written by then was in earlier readings.
pub data Reading { stream: Stream, at: Micros, bytes: List<u8> }

// All that these readings found in one stream.
pub spec fn bytes_of(all: [Reading], stream: Stream) -> [u8] {
  all.flat_map(reading => if reading.stream == stream { reading.bytes } else { [] })
}

// What a terminal does to the bytes that are written to it. It starts out `exact`, but the build
// can change that. One that `adds_cr` puts a CR before each LF.
pub type OutputMode = exact | adds_cr | other

// A sweep of a build that never pauses ends after this many reads, so that they can be saved. That
// takes far more from each terminal than one can hold.
const max_sweep_reads = 256

// Reads the two streams in turn until both have been found empty, one right after the other.
// Taking turns is what makes order observable: a piece of one stream is known to have come before a
// piece of the other only if that other stream was found empty in between.
pub fn sweep<E>(read: fn(Stream) -> Reading fails E) -> List<Reading> {
  var all = List<Reading>(), stream: Stream = :out
  while all.size < max_sweep_reads and not is_drained(all) {
    all.push(read(stream))
    stream = stream.other()
  }

  all
}

fn is_drained(all: [Reading]) -> Bool {
  all.size >= 2 and all.last_items(2).all(reading => reading.bytes.is_empty())
}

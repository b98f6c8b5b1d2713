// What the runner observes of a build. Everything that's shown is worked out from these readings.

pub type Stream = out | err

// The time since the build was started.
pub type Micros = Int where 0 <= it <= 1 << 53

// The result of one read of a stream's terminal. If `bytes` is empty, the read found nothing, which
// shows that all that the stream had written by then was in earlier readings.
pub data Reading { stream: Stream, at: Micros, bytes: List<u8> }

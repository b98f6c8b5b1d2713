// Short ways to write readings and logs in tests.
import ./log_format { Framer, End, Outcome, Record, Start }
import ./readings { Micros, Reading }

pub fn out(at: Micros, bytes: [u8] = []) -> Reading { Reading { stream: :out, at, bytes } }

pub fn err(at: Micros, bytes: [u8] = []) -> Reading { Reading { stream: :err, at, bytes } }

pub fn encode(records: [Record]) -> List<u8> {
  var framer = Framer {}, log = copy log_format.signature.bytes
  for record in records { log.extend(framer.encode(record)) }
  log
}

pub fn start() -> Record {
  :start(Start { command: ["make", "-k"], time: Moment.epoch() })
}

pub fn end(outcome: Outcome = :exited(0)) -> Record { :end(End { outcome, at: 2_500_000 }) }

// A whole log's records, with `batch_size` readings in each.
pub fn records_of(all: [Reading], batch_size: Size = 1) -> List<Record> {
  [start()] + all.chunks(batch_size).map(batch => Record.readings(batch)) + [end()]
}

pub fn log_of(all: [Reading]) -> List<u8> { encode(records_of(all)) }

// The readings of a runner that keeps up, and so finds both streams empty after each piece.
pub fn observed(pieces: [Reading]) -> List<Reading> {
  var all = List<Reading>()
  for piece in pieces { all.extend([copy piece, out(piece.at), err(piece.at)]) }
  all
}

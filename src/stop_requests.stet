// The signals that ask the runner to stop. They're passed on to the build, and the runner goes on
// until that ends, so that its last words are recorded.
import sockets { SignalQueue }
import unix { SignalKind }
import ./build { Build }
import ./log_format { Outcome }

pub const kinds: List<SignalKind> = [:int, :term, :hup, :quit]

pub type StopRequests {
  queue: read SignalQueue,
  received: List<SignalKind> = [],
  passed_on: Size = 0,
}

pub fn StopRequests.new(queue: SignalQueue) -> StopRequests { StopRequests { queue } }

pub fn StopRequests.has_any(self) -> Bool { not @received.is_empty() }

// Waits for a signal, which the caller then has to `add`.
pub fn StopRequests.next(self, wait: Duration = forever) -> SignalKind? { @queue.next(wait) }

pub fn StopRequests.add(edit self, signal: SignalKind) { @received.push(signal) }

pub fn StopRequests.pass_on(edit self, running: Build) {
  for signal in @received[@passed_on..] { running.signal_group(signal) }
  @passed_on = @received.size
}

// Returns the request that the build died of, if it did.
pub fn StopRequests.cause_of(self, outcome: Outcome) -> SignalKind? {
  :killed(number) = outcome else return none
  @received.first_where(signal => signal.number == number)
}

// The steps that a build has announced, and which of them a line may have come from.
import ./order { Stamp }
import ./readings { PerStream, Stream }

// A line that's this close to a step's announcement is at the boundary, even if its order is known.
pub type Margin = Duration where it >= 0s, "can't be negative"

pub const default_margin: Margin = 1ms

// `patterns` are wildcards for the lines that announce steps. If there are none, the usual build
// tools are recognized.
pub data StepRules { patterns: List<Text> = [], margin: Margin = default_margin }

pub fn is_clearly_before(a: Stamp, b: Stamp, margin: Margin) -> Bool {
  a.is_known_before(b) and b.at - a.at > margin.micros()
}

// Steps are numbered from 1. Step 0 is whatever the build does before it announces any.
pub data StepRange { first: Size, last: Size } where first <= last

pub fn StepRange.of(step: Size) -> StepRange { StepRange { first: step, last: step } }

pub spec fn StepRange.has(self, step: Int) -> Bool { @first <= step <= @last }

pub fn StepRange.joined(self, other: StepRange) -> StepRange {
  StepRange { first: min(@first, other.first), last: max(@last, other.last) }
}

pub spec fn StepRange.covers(self, other: StepRange) -> Bool {
  @first <= other.first and other.last <= @last
}

pub type Steps {
  pub readonly titles: List<Text> = [],
  // These are kept by stream because within one, the order is known and so they can be searched.
  announced: PerStream<Announcements> = PerStream { out: Announcements {}, err: Announcements {} },
}

type Announcements { all: List<Announcement> = [] }
  claim every i in 0..@all.size {
    every j in 0..i { @all[i].follows(@all[j]) }
  }

data Announcement { step: Size, began: Stamp } where step >= 1

fn Announcement.follows(self, earlier: Announcement) -> Bool {
  a = earlier.began
  b = @began
  earlier.step < @step
    and a.stream == b.stream
    and a.turn <= b.turn
    and a.since <= b.since
    and a.at <= b.at
}

pub fn Steps.new() -> Steps { Steps {} }

pub fn Steps.count(self) -> Size { @titles.size }

pub fn Steps.title(self, step: Size) -> Str { @titles[step - 1] }

pub spec fn Steps.has(self, step: Size, began: Stamp) -> Bool {
  any each in @announced.of(began.stream).all { each.step == step and each.began == began }
}

pub fn Steps.add(edit self, title: Str, began: Stamp) {
  claim @titles == old @titles + [title] and @has(@count(), began)
  claim every step: Size {
    every stamp: Stamp {
      if (old self).has(step, stamp) { @has(step, stamp) }
    }
  }

  @titles.push(title)
  @announced.of(began.stream).add(Announcement { step: @titles.size, began })
}

fn Announcements.add(edit self, next: Announcement) {
  require @all.is_empty() or next.follows(@all[@all.size - 1])

  @all.push(next)
}

// Returns the steps that a line may have come from. `current` is the last one that's shown above
// it.
pub fn Steps.sources(self, line: Stamp, current: Size, margin: Margin) -> StepRange {
  claim result.first <= current <= result.last
  claim every stream: Stream { @announced.of(stream).are_covered(result, line, margin) }

  // Away from any boundary, just one step is named.
  claim if @announced.out.are_clear(line, margin) and @announced.err.are_clear(line, margin) {
    result.first == result.last
  }

  with_out = @announced.out.widen(StepRange.of(current), line, margin)
  @announced.err.widen(with_out, line, margin)
}

// Adds the steps on both sides of each boundary that the line is at.
fn Announcements.widen(self, sources: StepRange, line: Stamp, margin: Margin) -> StepRange {
  claim result.covers(sources)
  claim @are_covered(result, line, margin)
  claim if @are_clear(line, margin) { result == sources }

  from = @all.partition_point(each => is_clearly_before(each.began, line, margin))
  to = @all.partition_point(each => not is_clearly_before(line, each.began, margin))
  if from >= to { return sources }
  sources.joined(StepRange { first: @all[from].step - 1, last: @all[to - 1].step })
}

// The two are close in time, or they're on different streams and neither was seen to come first.
pub spec fn is_at_boundary(line: Stamp, step: Stamp, margin: Margin) -> Bool {
  (line.at - step.at <= margin.micros() and step.at - line.at <= margin.micros())
    or not (if step.at < line.at { step.is_known_before(line) } else { line.is_known_before(step) })
}

spec fn Announcements.are_covered(self, sources: StepRange, line: Stamp, margin: Margin) -> Bool {
  every i in 0..@all.size {
    if is_at_boundary(line, @all[i].began, margin) {
      sources.first <= @all[i].step - 1 and @all[i].step <= sources.last
    }
  }
}

spec fn Announcements.are_clear(self, line: Stamp, margin: Margin) -> Bool {
  every i in 0..@all.size { not is_at_boundary(line, @all[i].began, margin) }
}

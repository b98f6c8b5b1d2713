// Numbers the steps among the merged lines, and finds the steps that each error line may be from.
import ./merging { Merged, Merger }
import ./readings { Reading }
import ./steps { Margin, Sources, StepRules, Steps }

pub data Entry { merged: Merged, role: Role }

pub type Role = step(Size) | output | error(Sources)

pub type Timeline {
  merger: Merger,
  margin: Margin,
  pub readonly steps: Steps = Steps.new(),
  // An error line waits here until every step that's near it is known, and later lines wait for it.
  held: Deque<Held> = Deque(),
}

type Held { merged: Merged, current_step: Size }

pub fn Timeline.new(rules: StepRules) -> Timeline {
  Timeline { merger: Merger(rules.patterns), margin: rules.margin }
}

pub fn Timeline.add(edit self, batch: [Reading]) {
  for reading in batch { @merger.add(reading) }
  @hold_merged_lines()
}

// Says that there are no more readings, so that `next` holds nothing back.
pub fn Timeline.finish(edit self) {
  @merger.finish()
  @hold_merged_lines()
}

fn Timeline.hold_merged_lines(edit self) {
  while @merger.next() is some(merged) {
    if merged.is_step { @steps.add(merged.line.text().trim(), merged.line.began) }
    @held.push_back(Held { merged, current_step: @steps.count() })
  }
}

pub fn Timeline.next(edit self) -> Entry? {
  role = try @role_of(try @held.first())
  held = @held.pop_front() else panic("it had a first line")
  Entry { merged: take held.merged, role }
}

// Returns none if it's too soon to tell.
fn Timeline.role_of(self, held: Held) -> Role? {
  began = held.merged.line.began
  if held.merged.is_step { return :step(held.current_step) }
  if began.stream is :out { return :output }
  if not @merger.rest_is_clearly_after(began, @margin) { return none }
  :error(@steps.sources(began, held.current_step, @margin))
}

// Numbers the steps among the merged lines, and finds the steps that each error line may be from.
import ./chains { Destination }
import ./merging { Merged, Merger }
import ./readings { PerStream, Reading }
import ./steps { Margin, Sources, StepRules, Steps }

// `leads_to` is only set for the first line of an include chain.
pub data Entry { merged: Merged, role: Role, leads_to: Destination? }

pub type Role = step(Size) | output | error(Sources)

pub type Timeline {
  merger: Merger,
  margin: Margin,
  pub readonly steps: Steps = Steps.new(),
  // An error line waits here until every step that's near it is known, and a chain's first line
  // until it's known what that leads to. Lines that are further on wait in the merger, as bytes.
  held: Deque<Held> = Deque(),
  // The step that a stream's latest line announced, so that a preview's isn't counted again.
  last_announced: PerStream<Size?> = PerStream { out: none, err: none },
}

type Held { merged: Merged, announced: Size?, current_step: Size }

pub fn Timeline.new(rules: StepRules, patience: Duration? = none) -> Timeline {
  Timeline { merger: Merger(rules.patterns, patience), margin: rules.margin }
}

pub fn Timeline.add(edit self, batch: [Reading]) { @merger.add(batch) }

// Says that there are no more readings, so that `next` holds nothing back.
pub fn Timeline.finish(edit self) { @merger.finish() }

pub fn Timeline.is_holding_back(self) -> Bool { not @held.is_empty() or @merger.is_holding_back() }

pub fn Timeline.next(edit self) -> Entry? {
  while not @is_first_settled() and @hold_next_line() {}
  first = try @held.first()
  began = first.merged.line.began

  // A live view has to go on in the end, and by then it has read far more than was waiting when
  // this line arrived.
  if not @is_first_settled() and not @merger.is_overdue(began, extra: @margin) { return none }
  role = @role_of(first)
  var leads_to: Destination? = none
  if first.merged.begins_chain { leads_to = try @merger.next_destination(began) }

  held = @held.pop_front() else panic("it had a first line")
  Entry { merged: take held.merged, role, leads_to }
}

// Whether a line is held, and no later one could change its role.
fn Timeline.is_first_settled(self) -> Bool {
  first = @held.first() else return false
  began = first.merged.line.began
  first.announced is not none
    or began.stream is :out
    or @merger.rest_is_clearly_after(began, @margin)
}

// Returns false if the merger has none ready.
fn Timeline.hold_next_line(edit self) -> Bool {
  merged = @merger.next() else return false
  stream = merged.line.began.stream
  var announced = if merged.line.was_previewed { @last_announced.of(stream) } else { none }
  if merged.is_step and announced is none {
    @steps.add(merged.line.text().trim(), merged.line.began)
    announced = @steps.count()
  }

  @last_announced.of(stream) = announced
  @held.push_back(Held { merged, announced, current_step: @steps.count() })
  true
}

fn Timeline.role_of(self, held: Held) -> Role {
  began = held.merged.line.began
  if held.announced is some(step) { return :step(step) }
  if began.stream is :out { return :output }
  :error(@steps.sources(began, held.current_step, @margin))
}

// Numbers the steps among the merged lines, and finds the steps that each error line may be from.
import ./chains { Destination }
import ./merging { Merged, Merger }
import ./readings { PerStream, Reading }
import ./steps { Margin, StepRange, StepRules, Steps, is_at_boundary }

// `leads_to` is only set for the first line of an include chain.
pub data TimelineEntry { merged: Merged, role: Role, leads_to: Destination? }

pub type Role = step(Size) | output | error(StepRange)

pub type Timeline {
  pub readonly merger: Merger,
  pub readonly margin: Margin,
  pub readonly steps: Steps = Steps.new(),
  // An error line waits here until every step that's near it is known, and a chain's first line
  // until it's known what that leads to. Lines that are further on wait in the merger, as bytes.
  held: Deque<Held> = Deque(),
  // The step that a stream's latest line announced, so that a preview's isn't counted again.
  last_announced: PerStream<Size?> = PerStream { out: none, err: none },
  // All that `next` has returned.
  pub readonly given: ProofOnly<List<TimelineEntry>> = proof_only([]),
}
  // However long a line waits, it isn't lost, repeated or moved.
  claim @merger.released
    == @given.map(entry => entry.merged) + @held.items().map(held => held.merged)
  // Only a line of standard error counts as an error.
  claim every entry in @given {
    if entry.role is :error(_) { entry.merged.line.began.stream is :err }
  }
  // A step's line counts as one, and every other line of standard error as an error.
  claim every entry in @given {
    if entry.merged.is_step { entry.role is :step(_) }
  }
  claim every entry in @given {
    if entry.merged.line.began.stream is :err { entry.role is not :output }
  }
  claim every held in @held.items() {
    if held.merged.is_step { held.announced is not none }
  }
  // In a replay, an error at a boundary has the steps on both sides, even if it was given first.
  claim if @merger.is_replay() {
    every error in @given {
      every entry in @given {
        if entry.role is :step(step) { error.allows_for(step, entry.merged, @margin) }
      }
    }
  }
  // That will hold for the lines that are still to come, too.
  claim if @merger.is_replay() {
    every error in @given {
      every held in @held.items() {
        if held.announced is some(step) { error.allows_for(step, held.merged, @margin) }
      }
    }
  }
  claim if @merger.is_replay() {
    every entry in @given {
      match entry.role {
        :error(_) => @merger.rest_is_clearly_after(entry.merged.line.began, @margin)
        :step(step) => entry.merged.is_step and @steps.has(step, entry.merged.line.began)
        :output => true
      }
    }
  }
  claim if @merger.is_replay() {
    every held in @held.items() {
      if held.announced is some(step) {
        held.merged.is_step and @steps.has(step, held.merged.line.began)
      }
    }
  }

// If this is an error at the boundary where the step begins, it may be from that step or the last.
spec fn TimelineEntry.allows_for(self, step: Size, announcement: Merged, margin: Margin) -> Bool {
  if @role is :error(sources)
      and is_at_boundary(@merged.line.began, announcement.line.began, margin) {
    sources.first <= step - 1 and step <= sources.last
  }
}

type Held { merged: Merged, announced: Size?, current_step: Size }

pub fn Timeline.new(rules: StepRules, patience: Duration? = none) -> Timeline {
  claim result.merger.is_replay() == (patience is none) and result.margin == rules.margin

  Timeline { merger: Merger(rules.patterns, patience), margin: rules.margin }
}

pub fn Timeline.add(edit self, batch: [Reading]) {
  claim @merger.history() == (old @merger).history() + batch and @given == old @given

  @merger.add(batch)
}

// Says that there are no more readings, so that `next` holds nothing back.
pub fn Timeline.finish(edit self) {
  claim @merger.is_finished() and @given == old @given

  @merger.finish()
}

pub fn Timeline.is_holding_back(self) -> Bool { not @held.is_empty() or @merger.is_holding_back() }

pub fn Timeline.next(edit self) -> TimelineEntry? {
  claim @given == if result is some(entry) { old @given + [entry] } else { old @given }
  claim @merger.history() == (old @merger).history()
    and @merger.is_finished() == (old @merger).is_finished()

  // Once there are no more readings, nothing is left waiting, for a chain or for anything else.
  claim if result is none and @merger.is_finished() { @has_given_all() }

  while not @is_first_settled() and @hold_next_line() {}
  first = try @held.first()
  began = first.merged.line.began

  // A live view has to go on in the end, and by then it has read far more than was waiting when
  // this line arrived.
  if not @is_first_settled() and not @merger.is_overdue(began, extra: @margin) { return none }
  role = @role_of(first)
  var leads_to: Destination? = none
  if first.merged.begins_chain { leads_to = try @merger.next_destination(began) }

  held = @held.pop_front() else panic("it had a first line")
  entry = TimelineEntry { merged: take held.merged, role, leads_to }
  @given = proof_only(@given + [entry])
  entry
}

pub spec fn Timeline.has_given_all(self) -> Bool {
  @merger.has_nothing_left() and @given.map(entry => entry.merged) == @merger.released
}

// Whether a line is held, and no later one could change its role.
fn Timeline.is_first_settled(self) -> Bool {
  first = @held.first() else return false
  began = first.merged.line.began
  first.announced is not none
    or began.stream is :out
    or @merger.rest_is_clearly_after(began, @margin)
}

// Returns false if the merger has none ready.
fn Timeline.hold_next_line(edit self) -> Bool {
  claim @given == old @given and @merger.history() == (old @merger).history()
  claim @merger.is_finished() == (old @merger).is_finished()
  claim if not result and @merger.is_finished() { @merger.has_nothing_left() }

  merged = @merger.next() else return false
  stream = merged.line.began.stream
  var announced = if merged.line.was_previewed { @last_announced.of(stream) } else { none }
  if merged.is_step and announced is none {
    @steps.add(merged.line.text().trim(), merged.line.began)
    announced = @steps.count()
  }

  @last_announced.of(stream) = announced
  @held.push_back(Held { merged, announced, current_step: @steps.count() })
  true
}

fn Timeline.role_of(self, held: Held) -> Role {
  began = held.merged.line.began
  if held.announced is some(step) { return :step(step) }
  if began.stream is :out { return :output }
  :error(@steps.sources(began, held.current_step, @margin))
}

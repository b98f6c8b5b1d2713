// Finds out what each include chain leads to. A compiler prints one before a note as well as before
// an error, so a chain's first line doesn't show whether it begins a diagnostic.
import ./chain_stages { Stage }
import ./error_lines
import ./lines { Line }
import ./readings { Micros }

// A `note` holds the lines of the chain, and then the note's own.
pub type Destination = note(List<Text>) | other

pub type Chains { ended: Deque<Destination> = Deque(), open: Chain? = none }

type Chain { lines: List<Text>, stage: Stage = :opening, last_line_at: Micros }

spec fn Chain.stage_of(self, text: Str) -> Stage { @stage.after(text, error_lines.kind_of(text)) }

// How many chains `next` has yet to answer for.
spec fn Chains.unanswered(self) -> Int {
  @ended.size + if @open is none { 0 } else { 1 }
}

pub fn Chains.new() -> Chains { Chains {} }

// Takes each line of standard error in turn, and returns whether it begins a chain.
pub fn Chains.add(edit self, line: Line, text: Str, is_step: Bool) -> Bool {
  // Each chain gets one answer, and they stay in order.
  claim @unanswered() == (old self).unanswered() + if result { 1 } else { 0 }
  claim (old @ended).items().is_prefix_of(@ended.items())
  claim if result {
    @open is some(chain)
      and chain.lines == [text]
      and chain.stage is :opening
      and chain.last_line_at == line.began.at
  }

  // Within a second, a link goes on with the chain, and a note is where it leads.
  claim if old @open is some(before)
      and not is_step
      and line.began.at - before.last_line_at < 1s.micros() {
    if error_lines.kind_of(text) is :note {
      @ended.get(old @ended.size) is some(:note(lines)) and lines == before.lines + [text]
    } else if before.stage.is_same_chain(before.stage_of(text)) {
      @open is some(after)
        and after.lines == before.lines + [text]
        and after.stage == before.stage_of(text)
        and after.last_line_at == line.began.at
    } else {
      @ended.get(old @ended.size) is some(:other)
    }
  }

  @follow(text, line.began.at, is_step)
  if @open is not none { return false }
  if is_step or line.was_previewed or not error_lines.begins_chain(text) { return false }
  @open = Chain { lines: [text], last_line_at: line.began.at }
  true
}

fn Chains.follow(edit self, text: Str, at: Micros, is_step: Bool) {
  var chain = @open.take() else return
  is_in_time = not is_step and error_lines.is_soon_after(at, chain.last_line_at)
  kind = error_lines.kind_of(text)
  stage = chain.stage.after(text, kind)
  chain.lines.push(text)
  if is_in_time and chain.stage.is_same_chain(stage) {
    @open = Chain { lines: take chain.lines, stage, last_line_at: at }
  } else if is_in_time and kind is :note {
    @ended.push_back(:note(take chain.lines))
  } else {
    @ended.push_back(:other)
  }
}

// Whether the lines so far show what the next chain leads to.
pub fn Chains.has_answer(self) -> Bool { not @ended.is_empty() }

// Returns what each chain leads to, in order, or none if it's too soon to tell. `next_line_at` is
// the earliest that another line could begin, or none if the caller won't wait for one.
pub fn Chains.next(edit self, next_line_at: Micros?) -> Destination? {
  claim @unanswered() == (old self).unanswered() - if result is none { 0 } else { 1 }
  claim if (old @ended).first() is some(answer) { result == answer }

  // It doesn't give up on a chain while a note could still come in time.
  claim if (old @ended).is_empty() and old @open is some(chain) and next_line_at is some(at) {
    (result is none) == (at - chain.last_line_at < 1s.micros())
  }

  if not @ended.is_empty() { return @ended.pop_front() }
  chain = @open else panic("each chain is only asked about until it's answered")
  if next_line_at is some(at) and error_lines.is_soon_after(at, chain.last_line_at) { return none }
  @open = none
  :other
}

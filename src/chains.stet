// Finds out what each include chain leads to. A compiler prints one before a note as well as before
// an error, so a chain's first line doesn't show whether it begins a diagnostic.
import ./error_lines
import ./lines { Line }
import ./readings { Micros }

// A `note` holds the lines of the chain, and then the note's own.
pub type Destination = note(List<Text>) | other

pub type Chains { ended: Deque<Destination> = Deque(), open: Chain? = none }

type Chain { lines: List<Text>, last_line_at: Micros }

pub fn Chains.new() -> Chains { Chains {} }

// Takes each line of standard error in turn, and returns whether it begins a chain.
pub fn Chains.add(edit self, line: Line, text: Str, is_step: Bool) -> Bool {
  @follow(text, line.began.at, is_step)
  if is_step or line.was_previewed or not error_lines.begins_chain(text) { return false }
  @open = Chain { lines: [text], last_line_at: line.began.at }
  true
}

fn Chains.follow(edit self, text: Str, at: Micros, is_step: Bool) {
  var chain = @open.take() else return
  is_unbroken = not is_step and error_lines.is_soon_after(at, chain.last_line_at)
  chain.lines.push(text)
  chain.last_line_at = at
  if is_unbroken and error_lines.continues_chain(text) {
    @open = chain
  } else if is_unbroken and error_lines.kind_of(text) is :note {
    @ended.push_back(:note(take chain.lines))
  } else {
    @ended.push_back(:other)
  }
}

// Whether the lines so far show what the next chain leads to.
pub fn Chains.has_answer(self) -> Bool { not @ended.is_empty() }

// Returns what each chain leads to, in order, or none if it's too soon to tell. `next_line_at` is
// the earliest that another line could begin, or none if the caller won't wait for one.
pub fn Chains.next(edit self, next_line_at: Micros?) -> Destination? {
  if not @ended.is_empty() { return @ended.pop_front() }
  chain = @open else panic("each chain is only asked about until it's answered")
  if next_line_at is some(at) and error_lines.is_soon_after(at, chain.last_line_at) { return none }
  @open = none
  :other
}

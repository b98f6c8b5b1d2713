import ./order { Stamp }
import ./steps { StepRange }
import ./suspects { Suspect }

fn notes(first: Size, last: Size, suspect_step: Size? = none) -> Text {
  var steps = Steps.new()
  for title in "a b c d e f {"x".repeat(500)}y".words() {
    steps.add(title, Stamp { stream: :out, turn: 0, since: 0, at: 0 })
  }

  suspect = suspect_step.map(step => Suspect { step, file: "a.c" })
  describe(Blame { sources: StepRange { first, last }, suspect }, steps).join("; ")
}

test "one step, or both sides of a boundary" {
  expect notes(2, 2, each(none, some(2))) == "probably from step 2: b"
  expect notes(2, 3) == "either from step 2: b; or from step 3: c"
  expect notes(0, 1) == "either from before any step; or from step 1: a"
}

test "a suspect goes first, and the others are still named" {
  expect notes(2, 3, 3) == "probably from step 3, which names a.c: c; or from step 2: b"
  expect notes(2, 3, 1)
    == "probably from step 1, which names a.c: a; or from step 2: b; or from step 3: c"
}

test "a long run of steps is summed up, and so is a long title" {
  expect notes(1, 3) == "either from step 1: a; or from step 2: b; or from step 3: c"
  expect notes(1, 4) == "either from step 1: a; or from any of steps 2 to 3; or from step 4: d"
  expect notes(7, 7) == "probably from step 7: {"x".repeat(60)}...{"x".repeat(59)}y"
}

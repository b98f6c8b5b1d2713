import ./layout { Layout }
import ./readings { Reading }
import ./samples { err, out }
import ./severities { SeverityRules }

// The text for a log that has no start and no end.
fn text_for(all: [Reading], layout: Layout = Layout {}) -> Text {
  var summed = Summary(layout, SeverityRules {}), text = ""
  summed.add(:readings(all))
  summed.finish()
  write(summed, piece => text.add(piece.utf8_lossy()))
  text
}

test "errors come first, then warnings and then others, each in order of first appearance" {
  expect text_for([err(0, "z\nwarning: b\nerror: y\nwarning: a\nerror: x\nerror: x\nz\n")]) == """
    ---         3 errors, 2 warnings, 2 others
    ---         error, once
    ---         probably from before any step
    err       * error: y
    ---         error, 2 times
    ---         probably from before any step
    err       * error: x
    ---         warning, once
    ---         probably from before any step
    err       * warning: b
    ---         warning, once
    ---         probably from before any step
    err       * warning: a
    ---         other, 2 times
    ---         probably from before any step
    err       * z

    """
}

test "repeats have the same lines after their message, in any color" {
  message = "error[E0308]: mismatched types"
  last = each("{message}", "\x1b[31m{message}\x1b[m")
  errors = "{message}\n --> a.rs:4:9\n{message}\n --> a.rs:7:9\n{last}\n --> a.rs:4:9\n"
  expect text_for([err(0, errors)]) == """
    ---         3 errors, 0 warnings, 0 others
    ---         error, 2 times
    ---         probably from before any step
    err       * error[E0308]: mismatched types
    err       |  --> a.rs:4:9
    ---         error, once
    ---         probably from before any step
    err       * error[E0308]: mismatched types
    err       |  --> a.rs:7:9

    """
}

test "large numbers have no commas" {
  expect text_for([err(0, "x\n".repeat(1000))])
    .starts_with("---         0 errors, 0 warnings, 1000 others\n---         other, 1000 times\n")
}

test "times and marks are shown, and a mark is explained if it's printed" {
  unordered = [out(1_000_000, "chatter\n"), err(1_500_000, "x\n")]
  expect text_for(unordered, Layout { shows_times: true }) == """
    ---                    0 errors, 0 warnings, 1 other
    ---                    other, once
    ---                    probably from before any step
    err ?   1.500000     * x
    ---                    ? marks a line whose order with the other stream wasn't observed

    """
  expect not text_for(samples.observed([err(0, "x\n")]) + unordered).has('?')
}

// The last line for a build of ten steps, of which the first and these have the same warning.
fn last_line_for(repeats: [Int]) -> Text {
  var pieces = List<Reading>()
  for step in 1..=10 {
    pieces.push(out(step * 20_000, "==> step\n"))
    if step == 1 or repeats.has(step) { pieces.push(err(step * 20_000 + 10_000, "warning: x\n")) }
  }

  text_for(samples.observed(pieces)).lines().last()?.trim_prefix("---").trim() else ""
}

test "the repeats' further steps come last, with a range for three or more" {
  expect last_line_for([]) == "err       * warning: x"
  expect last_line_for([2]) == "also from step 2"
  expect last_line_for([2, 3]) == "also from steps 2, 3"
  expect last_line_for([2, 3, 4]) == "also from steps 2 to 4"
  expect last_line_for([2, 5, 6, 7, 8, 9]) == "also from steps 2, 5 to 9"
}

test "a template's error folds whichever file required it, and keeps both steps" {
  errors = ["a.cpp", "b.cpp"].map(file => "{file}:4:2:   required from here\nt.h:7:3: error: no\n")
  steps = "g++ -c a.cpp\ng++ -c b.cpp\ncc -c ok.c\n"
  expect text_for(samples.observed([out(0, steps), err(100_000, errors.join(""))])) == """
    ---         2 errors, 0 warnings, 0 others
    ---         error, 2 times
    ---         probably from step 1, which names a.cpp: g++ -c a.cpp
    ---         or from step 3: cc -c ok.c
    err       * a.cpp:4:2:   required from here
    err       | t.h:7:3: error: no
    ---         also from step 2

    """
}

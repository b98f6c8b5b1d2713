import ./readings { Reading }
import ./samples { err, out }

fn list(pieces: [Reading]) -> Text {
  var view = ErrorsView(Layout {})
  view.add(:readings(samples.observed(pieces))) + view.finish()
}

test "a parallel build's diagnostics are gathered under their steps" {
  expect list([
    out(0, "cc a.c\n"),
    out(10_000, "cc b.c\n"),
    err(20_000, "b.c:1: warning: one\n"),
    err(30_000, "a.c:1: error: two\n"),
    out(40_000, "chatter\n"),
    err(50_000, "  1 | x\nb.c:2: warning: three\n"),
  ]) == """
    ---         probably from step 1, which names a.c: cc a.c
    ---         or from step 2: cc b.c
    err       * a.c:1: error: two
    err       |   1 | x
    ---         probably from step 2: cc b.c
    err       * b.c:1: warning: one
    err       * b.c:2: warning: three

    """
}

test "a diagnostic that spans a boundary is whole, under both steps" {
  expect list([out(0, "cc a.c\n"), err(10_000, "x\n"), out(20_000, "cc b.c\n"), err(30_000, " y")])
    == """
      ---         either from step 1: cc a.c
      ---         or from step 2: cc b.c
      err       * x
      err       |  y

      """
}

test "a build with no errors lists nothing" { expect list([out(0, "cc a.c\n")]) == "" }

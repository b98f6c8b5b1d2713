// Runs `apart summary`.
import json
import system
import server/scenarios { CommandResult, run_command, write_file }
import ./log_format { End, Outcome, Record, Start }
import ./main { column, flawed, json_for, timed_out, with_log }
import ./samples { err, out }

// The log of a build that announces three steps, and then writes these errors.
fn three_steps(errors: [u8], outcome: Outcome = :exited(2)) -> List<u8> {
  all = samples.observed([
    out(0, "cc -c -o a.o a.c\n"),
    out(100_000, "cc -c -o b.o b.c\n"),
    out(200_000, "cc -c -o c.o c.c\n"),
    err(300_000, errors),
  ])
  samples.encode([samples.start(), :readings(all), samples.end(outcome)])
}

fn totals_of(command: Str) -> Text {
  run_command(command).stdout.lines()[1].trim_prefix("---").trim()
}

const many_tools = """
  error.c:1:1: warning: #warning error: soon
  error[E0308]: mismatched types
   --> a.rs:4:9
  n.c:1:10: fatal error: nope.h: No such file or directory
  /usr/bin/ld: m.o: in function `main':
  m.c:(.text+0x5): undefined reference to `nope'
  t.py:1: DeprecationWarning: old
  Traceback (most recent call last):
    File "t.py", line 2, in <module>
  KeyError: 'a'
  make: [Makefile:12: i] Error 1 (ignored)

  """

const warns_twice = "a.c:1:1: warning: old\na.c:1:1: warning: old\ncache: 3 hits\n"

const header_warning = """
  In file included from a.c:1:
  h.h:1:5: warning: unused
  b.c:3:1: error: no match
  In file included from b.c:1:
  h.h:1:5: warning: unused
  make: *** [Makefile:3: b.o] Error 1
  cache: 3 hits

  """

fn warns_at_a_boundary() -> List<u8> {
  samples.log_of(samples.observed([
    out(0, "==> one\n"),
    err(1_000_000, "lint: warning: slow\n"),
    out(1_050_000, "==> two\n"),
    out(2_050_000, "==> three\n"),
    err(3_050_000, "lint: warning: slow\n"),
  ]))
}

// The text.

test "summary of a silent build has just the totals" with scenarios {
  with_log(samples.log_of([]), () => {
    stdout = """
      ---         1970-01-01T00:00:00.000Z: make -k
      ---         0 errors, 0 warnings, 0 others
      ---         exited with 0 after 2.500s

      """
    expect run_command("summary log") == CommandResult { stdout }
  })
}

test "summary lists a header's warning once, after the errors, with all its steps" with scenarios {
  with_log(three_steps(header_warning), () => {
    stdout = """
      ---         1970-01-01T00:00:00.000Z: make -k
      ---         2 errors, 2 warnings, 1 other
      ---         error, once
      ---         probably from step 2, which names b.c: cc -c -o b.o b.c
      ---         or from step 3: cc -c -o c.o c.c
      err       * b.c:3:1: error: no match
      ---         error, once
      ---         probably from step 2, which names b.o: cc -c -o b.o b.c
      ---         or from step 3: cc -c -o c.o c.c
      err       * make: *** [Makefile:3: b.o] Error 1
      ---         warning, 2 times
      ---         probably from step 1, which names a.c: cc -c -o a.o a.c
      ---         or from step 3: cc -c -o c.o c.c
      err       * In file included from a.c:1:
      err       | h.h:1:5: warning: unused
      ---         also from step 2
      ---         other, once
      ---         probably from step 3: cc -c -o c.o c.c
      err       * cache: 3 hits
      ---         exited with 2 after 2.500s

      """
    expect run_command(each("summary log", "summary log --max-warnings 0"))
      == CommandResult { exit_code: 3, stdout }
  })
}

test "an entry names both steps at a boundary, and then its repeat's" with scenarios {
  with_log(warns_at_a_boundary(), () => {
    stdout = """
      ---         1970-01-01T00:00:00.000Z: make -k
      ---         0 errors, 2 warnings, 0 others
      ---         warning, 2 times
      ---         either from step 1: ==> one
      ---         or from step 2: ==> two
      err       * lint: warning: slow
      ---         also from step 3
      ---         exited with 0 after 2.500s

      """
    expect run_command("summary log --margin 300ms") == CommandResult { stdout }
  })
}

test "summary is in color only if it's asked, and colors don't hide a severity" with scenarios {
  with_log(three_steps("a.c: \x1b[35mwarn\x1b[1ming\x1b[m: old\n"), () => {
    expect totals_of("summary log") == "0 errors, 1 warning, 0 others"
    expect not run_command("summary log").stdout.contains("\x1b")
    expect run_command("summary log --color on").stdout.contains("\x1b[0;35mwarn\x1b[0m")
    expect run_command("summary log --times").stdout.contains("err     0.300000     * a.c: warning")
  })
}

// Severities.

test "summary tells many tools' errors from their warnings" with scenarios {
  with_log(three_steps(many_tools), () => {
    expect totals_of("summary log") == "4 errors, 2 warnings, 1 other"
    expect totals_of("summary log --step *") == "0 errors, 0 warnings, 0 others"
  })
}

const deprecated = "dep.c:2:1: warning: ‘f’ is deprecated: note: use g [-Wdeprecated-declarations]"

test "a warning or an error is counted, whatever it goes on to say" with scenarios {
  (errors, totals): (Text, Text) = each(
    ("dep.c: In function ‘h’:\n{deprecated}\n", "0 errors, 1 warning, 0 others"),
    (
      "warning: In these files, tabs were found:\n  a.c\nchecked 3 files\n",
      "0 errors, 1 warning, 1 other",
    ),
    (
      "WARNING: At least one option is obsolete:\n  --old\nERROR: no input\n",
      "1 error, 1 warning, 0 others",
    ),
    (
      "a.c:1:1: warning: z\na.c:1:1: note: error: y\na.c:3:1: error: q: note: y\n",
      "1 error, 1 warning, 0 others",
    ),
  )
  with_log(three_steps(errors, :exited(0)), () => {
    expect totals_of("summary log") == totals
    expect run_command("summary log --max-warnings 0").exit_code == 4
    if errors.contains(deprecated) {
      expect column(json_for(), "message") == [json.quote(deprecated)]
    }
  })
}

test "a file's name can count as a word that gives a severity" with scenarios {
  with_log(three_steps("system_error: In function 'f':\nsystem_error:9:1: warning: w\n"), () => {
    expect totals_of("summary log") == "1 error, 1 warning, 0 others"
  })
}

test "a reader's wildcards decide a message's severity" with scenarios {
  errors = "./g.go:2:14: declared and not used: x\nwarning: 1 warning emitted\n"
  with_log(three_steps(errors), () => {
    expect totals_of("summary log") == "0 errors, 1 warning, 1 other"
    expect totals_of("summary log --warning x --warning *.go:*") == "0 errors, 2 warnings, 0 others"

    options = each("--error *.go:* --other 'warning: * emitted'", "--other * --error *.go:*")
    expect totals_of("summary log {options}") == "1 error, 0 warnings, 1 other"
  })
}

// Exit codes.

test "summary's exit code goes by the build's outcome, and not by its errors" with scenarios {
  failure: Outcome = each(:exited(1), :exited(255), :killed(9), :not_found, :not_runnable)
  with_log(three_steps("", failure), () => {
    expect run_command("summary log").exit_code == 3
    write_file("log", three_steps(warns_twice, failure))
    expect run_command("summary log --max-warnings 0").exit_code == 3
    write_file("log", three_steps("error: no\n", :exited(0)))
    expect run_command("summary log").exit_code == 0
    expect run_command("summary log --max-warnings 0").exit_code == 0
  })
}

test "a build that timed out and then exited with 0 has failed, with the code 124" with scenarios {
  with_log(timed_out(:exited(0)), () => {
    result = run_command("summary log")
    expect result.exit_code == 3 and result.stdout.contains("* stuck\n")
    expect result.stdout.ends_with("exited with 0 after 1.001s\n")
    expect json_for().at("exit").int() == 124 and json_for().at("timed_out").bool()
  })
}

test "summary exits with 4 if there are more warnings than are allowed" with scenarios {
  with_log(three_steps(warns_twice, :exited(0)), () => {
    allowed = run_command("summary log")
    expect allowed == CommandResult { stdout: allowed.stdout }
    expect totals_of("summary log") == "0 errors, 2 warnings, 1 other"
    expect allowed.stdout.contains("warning, 2 times") and not allowed.stdout.contains("cache")
    expect run_command("summary log --max-warnings 2") == allowed
    expect run_command("summary log --max-warnings 1") == CommandResult {
      exit_code: 4,
      stdout: allowed.stdout,
      stderr: "apart: too many warnings: 2, and the limit is 1\n",
    }

    expect run_command("summary log --max-warnings {each("-1", "x", "1.5")}").exit_code == 2
  })
}

test "summary sums up the good part of a log that isn't whole, and exits with 1" with scenarios {
  whole = three_steps(warns_twice, each(:exited(0), :exited(2)))
  with_log(whole[..whole.size - 1], () => {
    cut_off = run_command("summary log")
    expect cut_off == flawed(cut_off.stdout, :unfinished) and not cut_off.stdout.contains("exited")
    expect totals_of("summary log") == "0 errors, 2 warnings, 1 other"
    expect cut_off.stdout.ends_with("err       * cache: 3 hits\n")
    expect run_command("summary log --max-warnings 0") == cut_off

    write_file("log", concat([whole, "x"]))
    expect run_command("summary log") == flawed(cut_off.stdout, :damaged)
  })
}

test "summary prints nothing for a log that it can't read" with scenarios {
  with_log("something else entirely", () => {
    expect run_command(each("summary log", "summary log --json")) == flawed("", :not_a_log, 2)
    expect run_command("summary other")
      == CommandResult { exit_code: 2, stderr: "apart: \"other\": no such file or folder\n" }
  })
}

// The JSON.

test "summary's JSON has the build, the totals and every entry" with scenarios {
  with_log(three_steps(header_warning), () => {
    expected = """
      \{"command": ["make", "-k"],
       "steps": ["cc -c -o a.o a.c", "cc -c -o b.o b.c", "cc -c -o c.o c.c"],
       "complete": true, "left_running": false, "timed_out": false, "exit": 2,
       "errors": 2, "warnings": 2, "others": 1, "entries": [
        \{"severity": "error", "count": 1, "message": "b.c:3:1: error: no match",
         "lines": ["b.c:3:1: error: no match"],
         "file": "b.c", "line": 3, "likely": [2], "possible": [3]},
        \{"severity": "error", "count": 1, "message": "make: *** [Makefile:3: b.o] Error 1",
         "lines": ["make: *** [Makefile:3: b.o] Error 1"],
         "file": null, "line": null, "likely": [2], "possible": [3]},
        \{"severity": "warning", "count": 2, "message": "h.h:1:5: warning: unused",
         "lines": ["In file included from a.c:1:", "h.h:1:5: warning: unused"],
         "file": "h.h", "line": 1, "likely": [1, 2], "possible": [3]},
        \{"severity": "other", "count": 1, "message": "cache: 3 hits", "lines": ["cache: 3 hits"],
         "file": null, "line": null, "likely": [3], "possible": []}]}
      """
    expect json_for().json() == json.parse(expected).json()
  })
}

test "summary's JSON gives each tool's message, and rustc's locations" with scenarios {
  with_log(three_steps(many_tools), () => {
    lines = many_tools.lines()
    expect column(json_for(), "message") == [1, 3, 5, 9, 0, 6, 10].map(at => json.quote(lines[at]))

    message = "error[E0308]: mismatched types"
    last = each("{message}", "\x1b[31m{message}\x1b[m")
    errors = "{message}\n --> a.rs:4:9\n{message}\n --> a.rs:7:9\n{last}\n --> a.rs:4:9\n"
    write_file("log", three_steps(errors))
    expect column(json_for(), "count") == ["2", "1"] and column(json_for(), "line") == ["4", "7"]
    expect column(json_for(), "file") == [`"a.rs"`, `"a.rs"`]
  })
}

test "in summary's JSON, neither step at a boundary is likely" with scenarios {
  with_log(warns_at_a_boundary(), () => {
    summed = json_for("--margin 300ms")
    expect column(summed, "count") == ["2"]
    expect column(summed, "likely") == ["[3]"] and column(summed, "possible") == ["[1,2]"]
  })
}

test "summary's JSON says how the build ended" with scenarios {
  (outcome, code): (Outcome, Int) =
    each((:exited(0), 0), (:killed(9), 137), (:not_runnable, 126), (:not_found, 127))
  end = End { outcome, at: 0, was_still_open: each(false, true) }
  with_log(samples.encode([samples.start(), :end(end)]), () => {
    summed = json_for()
    expect summed.at("exit").int() == code and summed.at("complete").bool()
    expect summed.at("left_running").bool() == end.was_still_open
    expect summed.at("steps").json() == "[]" and summed.at("entries").json() == "[]"
  })
}

test "summary's JSON is valid wherever the log is cut off, and never says it's whole"
    with scenarios {
  whole = three_steps(warns_twice, :exited(0))
  with_log(whole, () => {
    entries = json_for("--max-warnings 1").at("entries").json()
    expect column(json_for(), "severity") == [`"warning"`, `"other"`]
    for size in "apart log 1\n".size..whole.size {
      write_file("log", whole[..size])
      result = run_command("summary log --json")
      expect result == flawed(result.stdout, :unfinished)
      summed = json.parse(result.stdout)
      expect not summed.at("complete").bool() and summed.at("exit").json() == "null"
      if size == whole.size - 1 { expect summed.at("entries").json() == entries }
    }
  })
}

test "summary's JSON is valid whatever bytes the build and its command have" with scenarios {
  start = Start { command: [system.decode_file_name(['"', 0xff, '\n'])], time: Moment.epoch() }
  batch: Record = :readings([err(0, concat([`error: "a\b" `, [u8(0xff)]]))])
  with_log(samples.encode([:start(start), batch, samples.end()]), () => {
    summed = json_for()
    expect run_command("summary log").exit_code == 0
    expect summed.at("command").item(0).text() == "\"\u{fffd}\n"
    expect summed.at("entries").item(0).at("message").text() == "error: \"a\\b\" \u{fffd}"
    expect column(summed, "likely") == ["[0]"]
  })
}

// What counts as a step, and which step comes first.

test "a step that backspaces erased isn't one, but one that was written over is" with scenarios {
  (between, titles): (Text, Text) =
    each(("\x08".repeat(7), `["==> two"]`), ("\r", `["==> one","==> two"]`))
  with_log(samples.log_of([out(0, "==> one{between}==> two\n")]), () => {
    expect json_for().at("steps").json() == titles
  })
}

test "a line of standard error is only kept from being a step by a whole label" with scenarios {
  with_log(samples.log_of([err(0, "==> TypeError: x\n==> Error: y\n")]), () => {
    summed = json_for()
    expect summed.at("steps").json() == `["==> TypeError: x"]`
    expect column(summed, "lines") == [`["==> Error: y"]`]
    expect totals_of("summary log") == "1 error, 0 warnings, 0 others"
  })
}

test "a chain has the step of the first printed file that a step names" with scenarios {
  error = "In file included from util.c:1,\n                 from test.c:2:\nh.h:2:9: error: no\n"
  all = samples.observed([out(0, "cc -c util.c\ncc -c test.c\n"), err(100_000, error)])
  with_log(samples.log_of(all), () => {
    expect totals_of("summary log") == "1 error, 0 warnings, 0 others"
    expect column(json_for(), "likely") == ["[1]"] and column(json_for(), "possible") == ["[2]"]
  })
}

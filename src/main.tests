// These tests run the real main on a simulated machine, with logs that they write themselves.
import json
import system
import server/scenarios { CommandResult, run_command, write_file }
import ./log_format { End, Outcome, Record }
import ./samples { err, out }

fn with_log(log: [u8], scene: fn()) {
  scenarios.run(main, autostart: false, () => {
    write_file("log", log)
    scene()
  })
}

fn flawed(stdout: Str, flaw: Flaw, exit_code: u8 = 1) -> CommandResult {
  CommandResult { exit_code, stdout, stderr: "apart: log: {flaw.message}\n" }
}

test "raw prints one stream and nothing else" with scenarios {
  with_log(samples.log_of([out(1, "a\r"), err(2, "\x1b[31mb"), out(3), out(4, "\nc")]), () => {
    expect run_command("raw log out") == CommandResult { stdout: "a\r\nc" }
    expect run_command("raw log err") == CommandResult { stdout: "\x1b[31mb" }
  })
}

// An earlier build of this program wrote it.
const first_format: [u8] = embed "golden/first_format.bin"

test "a log from before terminal modes were recorded is still read" with scenarios {
  with_log(first_format, () => {
    expect run_command("raw log out") == CommandResult { stdout: "a\r\n" }
    expect run_command("raw log err") == CommandResult { stdout: "b" }
  })
}

test "raw prints a stream whose terminal was changed, but doesn't vouch for it" with scenarios {
  batch: Record = :readings([out(1, "hi\r\n\r"), err(1, "oops\r\n")])
  with_log(
    samples.encode([samples.start(), :output_mode(:out, :adds_cr), batch, samples.end()]),
    () => {
      expect run_command("raw log out") == flawed("hi\n\r", :in_doubt)
      expect run_command("raw log err") == CommandResult { stdout: "oops\r\n" }
    },
  )
}

test "a log that's cut off anywhere is never taken for a whole one" with scenarios {
  whole = samples.log_of([out(1, "a"), out(2, "b")])
  with_log(
    whole,
    () => for size in 0..whole.size {
      write_file("log", whole[..size])
      result = run_command("raw log out")
      expect "ab".starts_with(result.stdout)
      if size < "apart log 1\n".size {
        expect result == flawed("", :not_a_log, 2)
      } else {
        expect result == flawed(result.stdout, :unfinished)
      }
    },
  )
}

test "what comes before the damage is still printed" with scenarios {
  var log = samples.log_of([out(1, "good"), out(2, "spoiled"), out(3, "later")])
  log[log.find_bytes("spoiled") else panic("the log has the bytes as they are")] = 'S'
  with_log(log, () => {
    expect run_command("raw log out") == flawed("good", :damaged)
  })
}

test "a whole record that's missing is damage" with scenarios {
  var log = samples.log_of([out(1, "a"), out(2, "b")])
  log.remove_range(
    samples.encode([samples.start()]).size,
    samples.encode([samples.start(), :readings([out(1, "a")])]).size,
  )
  with_log(log, () => { expect run_command("raw log out") == flawed("", :damaged) })
}

test "records that the runner would never write count as damage" with scenarios {
  log = each(
    samples.encode([samples.end()]),
    samples.encode([samples.start(), samples.start(), samples.end()]),
    samples.encode([samples.start(), samples.end(), samples.end()]),
    samples.log_of([out(2), out(1)]),
  )
  with_log(log, () => { expect run_command("raw log out") == flawed("", :damaged) })
}

test "a missing log is reported" with scenarios {
  with_log([], () => {
    expect run_command("raw other out")
      == CommandResult { exit_code: 2, stderr: "apart: \"other\": no such file or folder\n" }
  })
}

test "show prints the command, the lines and the outcome, in color only if it's asked"
    with scenarios {
  with_log(samples.log_of([out(1, "\x1b[32mok\n")]), () => {
    stdout = """
      ---         1970-01-01T00:00:00.000Z: make -k
      out       | ok
      ---         exited with 0 after 2.500s

      """
    expect run_command("show log") == CommandResult { stdout }
    expect run_command("show log --color on").stdout.contains("\x1b[0;32mok\x1b[0m\n")
    expect not run_command("show log --only err").stdout.contains("ok")
  })
}

test "show prints the last words of a build whose recording was cut off" with scenarios {
  with_log(samples.encode([samples.start(), :readings([err(1, "out of mem")])]), () => {
    result = run_command("show log")
    expect result == flawed(result.stdout, :unfinished)
    expect result.stdout.ends_with("out of mem\n")
  })
}

test "a reader can group the errors by step, and change what counts as one" with scenarios {
  log = samples.log_of(samples.observed([out(0, "cc a.c\nstage\n"), err(10_000, "oops\n")]))
  with_log(log, () => {
    stdout = """
      ---         1970-01-01T00:00:00.000Z: make -k
      ---         probably from step 1: cc a.c
      err       * oops
      ---         exited with 0 after 2.500s

      """
    expect run_command("show log --by-step") == CommandResult { stdout }
    expect run_command("show log --by-step --step st*").stdout.contains("from step 1: stage\n")
    expect run_command("show log --by-step --margin 10ms").stdout.contains("or from step 1: cc")
    expect run_command("show log {each("--margin=-1ms", "--by-step --only out")}").exit_code == 2
  })
}

test "a carriage return inside an error hides none of it" with scenarios {
  first = "a.sh: 2: mkae\r"
  rest = ": not found\nno target 'all\r'.\n10%\r50%\rdone\r\n"
  with_log(samples.log_of(samples.observed([err(0, first), err(100_000, rest)])), () => {
    stdout = """
      ---         1970-01-01T00:00:00.000Z: make -k
      err       * a.sh: 2: mkae^M: not found
      err       * no target 'all^M'.
      err       * done
      ---         exited with 0 after 2.500s

      """
    expect run_command("show log") == CommandResult { stdout }
    expect run_command("show log --by-step") == CommandResult {
      stdout: stdout.replace("-k\n", "-k\n---         probably from before any step\n"),
    }

    expect run_command("raw log err") == CommandResult { stdout: first + rest }
  })
}

test "every reader says if a process was left running, and nothing else changes" with scenarios {
  warning = "a process was left running, and any more that it writes isn't logged\n"
  outcome: Outcome = each(:exited(0), :exited(2), :killed(9))
  mode: Record = :output_mode(each(Stream.all), :adds_cr)
  records = [samples.start(), mode, :readings([out(1, "a\n"), err(2, "b")])]
  end = End { outcome, at: 2_000_000 }
  command = each(
    "raw log out",
    "raw log err",
    "show log",
    "show log --only out",
    "show log --by-step",
    "summary log",
  )
  with_log(samples.encode(records + [:end(end)]), () => {
    whole = run_command(command)
    expect not (whole.stdout + whole.stderr).contains(warning)

    write_file("log", samples.encode(records + [:end(End { ..end, was_still_open: true })]))
    cut_off = run_command(command)
    if command.starts_with("raw") {
      expect cut_off == CommandResult { ..whole, stderr: "apart: log: {warning}{whole.stderr}" }
    } else {
      expect cut_off.stdout.count(warning) == 1
      expect whole
        == CommandResult { ..cut_off, stdout: cut_off.stdout.replace("---         {warning}", "") }
    }
  })
}

// The log of a build that announces three steps, and then writes these errors.
fn three_steps(errors: [u8], outcome: Outcome = :exited(2)) -> List<u8> {
  all = samples.observed([
    out(0, "cc -c -o a.o a.c\n"),
    out(100_000, "cc -c -o b.o b.c\n"),
    out(200_000, "cc -c -o c.o c.c\n"),
    err(300_000, errors),
  ])
  samples.encode([samples.start(), :readings(all), samples.end(outcome)])
}

fn totals_of(command: Str) -> Text {
  run_command(command).stdout.lines()[1].trim_prefix("---").trim()
}

const many_tools = """
  error.c:1:1: warning: #warning error: soon
  error[E0308]: mismatched types
   --> a.rs:4:9
  n.c:1:10: fatal error: nope.h: No such file or directory
  /usr/bin/ld: m.o: in function `main':
  m.c:(.text+0x5): undefined reference to `nope'
  t.py:1: DeprecationWarning: old
  Traceback (most recent call last):
    File "t.py", line 2, in <module>
  KeyError: 'a'
  make: [Makefile:12: i] Error 1 (ignored)

  """

test "summary tells many tools' errors from their warnings" with scenarios {
  with_log(three_steps(many_tools), () => {
    expect totals_of("summary log") == "4 errors, 2 warnings, 1 other"
    expect totals_of("summary log --step *") == "0 errors, 0 warnings, 0 others"
  })
}

test "summary of a silent build has just the totals" with scenarios {
  with_log(samples.log_of([]), () => {
    stdout = """
      ---         1970-01-01T00:00:00.000Z: make -k
      ---         0 errors, 0 warnings, 0 others
      ---         exited with 0 after 2.500s

      """
    expect run_command("summary log") == CommandResult { stdout }
  })
}

test "summary's exit code goes by the build's outcome, and not by its errors" with scenarios {
  failure: Outcome = each(:exited(1), :exited(255), :killed(9), :not_found, :not_runnable)
  with_log(three_steps("", failure), () => {
    expect run_command("summary log").exit_code == 3
    write_file("log", three_steps(warns_twice, failure))
    expect run_command("summary log --max-warnings 0").exit_code == 3
    write_file("log", three_steps("error: no\n", :exited(0)))
    expect run_command("summary log").exit_code == 0
    expect run_command("summary log --max-warnings 0").exit_code == 0
  })
}

const warns_twice = "a.c:1:1: warning: old\na.c:1:1: warning: old\ncache: 3 hits\n"

test "summary sums up the good part of a log that isn't whole, and exits with 1" with scenarios {
  whole = three_steps(warns_twice, each(:exited(0), :exited(2)))
  with_log(whole[..whole.size - 1], () => {
    cut_off = run_command("summary log")
    expect cut_off == flawed(cut_off.stdout, :unfinished) and not cut_off.stdout.contains("exited")
    expect totals_of("summary log") == "0 errors, 2 warnings, 1 other"
    expect cut_off.stdout.ends_with("err       * cache: 3 hits\n")
    expect run_command("summary log --max-warnings 0") == cut_off

    write_file("log", concat([whole, "x"]))
    expect run_command("summary log") == flawed(cut_off.stdout, :damaged)
  })
}

test "summary prints nothing for a log that it can't read" with scenarios {
  with_log("something else entirely", () => {
    expect run_command(each("summary log", "summary log --json")) == flawed("", :not_a_log, 2)
    expect run_command("summary other")
      == CommandResult { exit_code: 2, stderr: "apart: \"other\": no such file or folder\n" }
  })
}

test "summary exits with 4 if there are more warnings than are allowed" with scenarios {
  with_log(three_steps(warns_twice, :exited(0)), () => {
    allowed = run_command("summary log")
    expect allowed == CommandResult { stdout: allowed.stdout }
    expect totals_of("summary log") == "0 errors, 2 warnings, 1 other"
    expect allowed.stdout.contains("warning, 2 times") and not allowed.stdout.contains("cache")
    expect run_command("summary log --max-warnings 2") == allowed
    expect run_command("summary log --max-warnings 1") == CommandResult {
      exit_code: 4,
      stdout: allowed.stdout,
      stderr: "apart: too many warnings: 2, and the limit is 1\n",
    }

    expect run_command("summary log --max-warnings {each("-1", "x", "1.5")}").exit_code == 2
  })
}

test "a reader's wildcards decide a message's severity" with scenarios {
  errors = "./g.go:2:14: declared and not used: x\nwarning: 1 warning emitted\n"
  with_log(three_steps(errors), () => {
    expect totals_of("summary log") == "0 errors, 1 warning, 1 other"
    expect totals_of("summary log --warning x --warning *.go:*") == "0 errors, 2 warnings, 0 others"

    options = each("--error *.go:* --other 'warning: * emitted'", "--other * --error *.go:*")
    expect totals_of("summary log {options}") == "1 error, 0 warnings, 1 other"
  })
}

test "summary is in color only if it's asked, and colors don't hide a severity" with scenarios {
  with_log(three_steps("a.c: \x1b[35mwarn\x1b[1ming\x1b[m: old\n"), () => {
    expect totals_of("summary log") == "0 errors, 1 warning, 0 others"
    expect not run_command("summary log").stdout.contains("\x1b")
    expect run_command("summary log --color on").stdout.contains("\x1b[0;35mwarn\x1b[0m")
    expect run_command("summary log --times").stdout.contains("err     0.300000     * a.c: warning")
  })
}

const header_warning = """
  In file included from a.c:1:
  h.h:1:5: warning: unused
  b.c:3:1: error: no match
  In file included from b.c:1:
  h.h:1:5: warning: unused
  make: *** [Makefile:3: b.o] Error 1
  cache: 3 hits

  """

test "summary lists a header's warning once, after the errors, with all its steps" with scenarios {
  with_log(three_steps(header_warning), () => {
    stdout = """
      ---         1970-01-01T00:00:00.000Z: make -k
      ---         2 errors, 2 warnings, 1 other
      ---         error, once
      ---         probably from step 2, which names b.c: cc -c -o b.o b.c
      ---         or from step 3: cc -c -o c.o c.c
      err       * b.c:3:1: error: no match
      ---         error, once
      ---         probably from step 2, which names b.o: cc -c -o b.o b.c
      ---         or from step 3: cc -c -o c.o c.c
      err       * make: *** [Makefile:3: b.o] Error 1
      ---         warning, 2 times
      ---         probably from step 1, which names a.c: cc -c -o a.o a.c
      ---         or from step 3: cc -c -o c.o c.c
      err       * In file included from a.c:1:
      err       | h.h:1:5: warning: unused
      ---         also from step 2
      ---         other, once
      ---         probably from step 3: cc -c -o c.o c.c
      err       * cache: 3 hits
      ---         exited with 2 after 2.500s

      """
    expect run_command(each("summary log", "summary log --max-warnings 0"))
      == CommandResult { exit_code: 3, stdout }
  })
}

fn warns_at_a_boundary() -> List<u8> {
  samples.log_of(samples.observed([
    out(0, "==> one\n"),
    err(1_000_000, "lint: warning: slow\n"),
    out(1_050_000, "==> two\n"),
    out(2_050_000, "==> three\n"),
    err(3_050_000, "lint: warning: slow\n"),
  ]))
}

test "an entry names both steps at a boundary, and then its repeat's" with scenarios {
  with_log(warns_at_a_boundary(), () => {
    stdout = """
      ---         1970-01-01T00:00:00.000Z: make -k
      ---         0 errors, 2 warnings, 0 others
      ---         warning, 2 times
      ---         either from step 1: ==> one
      ---         or from step 2: ==> two
      err       * lint: warning: slow
      ---         also from step 3
      ---         exited with 0 after 2.500s

      """
    expect run_command("summary log --margin 300ms") == CommandResult { stdout }
  })
}

// Checks that `summary --json` prints one valid object, and exits as it does with text.
fn json_for(options: Str = "") -> json.Doc {
  result = run_command("summary log --json --color on --times {options}")
  expect result == CommandResult { ..run_command("summary log {options}"), stdout: result.stdout }
  json.parse(result.stdout)
}

test "summary's JSON has the build, the totals and every entry" with scenarios {
  with_log(three_steps(header_warning), () => {
    expected = """
      \{"command": ["make", "-k"],
       "steps": ["cc -c -o a.o a.c", "cc -c -o b.o b.c", "cc -c -o c.o c.c"],
       "complete": true, "left_running": false, "timed_out": false, "exit": 2,
       "errors": 2, "warnings": 2, "others": 1, "entries": [
        \{"severity": "error", "count": 1, "message": "b.c:3:1: error: no match",
         "lines": ["b.c:3:1: error: no match"],
         "file": "b.c", "line": 3, "likely": [2], "possible": [3]},
        \{"severity": "error", "count": 1, "message": "make: *** [Makefile:3: b.o] Error 1",
         "lines": ["make: *** [Makefile:3: b.o] Error 1"],
         "file": null, "line": null, "likely": [2], "possible": [3]},
        \{"severity": "warning", "count": 2, "message": "h.h:1:5: warning: unused",
         "lines": ["In file included from a.c:1:", "h.h:1:5: warning: unused"],
         "file": "h.h", "line": 1, "likely": [1, 2], "possible": [3]},
        \{"severity": "other", "count": 1, "message": "cache: 3 hits", "lines": ["cache: 3 hits"],
         "file": null, "line": null, "likely": [3], "possible": []}]}
      """
    expect json_for().json() == json.parse(expected).json()
  })
}

// One field of each entry, as JSON.
fn column(summed: json.Doc, name: Str) -> List<Text> {
  summed.at("entries").items().map(entry => entry.at(name).json())
}

test "summary's JSON gives each tool's message, and rustc's locations" with scenarios {
  with_log(three_steps(many_tools), () => {
    lines = many_tools.lines()
    expect column(json_for(), "message") == [1, 3, 5, 9, 0, 6, 10].map(at => json.quote(lines[at]))

    message = "error[E0308]: mismatched types"
    last = each("{message}", "\x1b[31m{message}\x1b[m")
    errors = "{message}\n --> a.rs:4:9\n{message}\n --> a.rs:7:9\n{last}\n --> a.rs:4:9\n"
    write_file("log", three_steps(errors))
    expect column(json_for(), "count") == ["2", "1"] and column(json_for(), "line") == ["4", "7"]
    expect column(json_for(), "file") == [`"a.rs"`, `"a.rs"`]
  })
}

test "in summary's JSON, neither step at a boundary is likely" with scenarios {
  with_log(warns_at_a_boundary(), () => {
    summed = json_for("--margin 300ms")
    expect column(summed, "count") == ["2"]
    expect column(summed, "likely") == ["[3]"] and column(summed, "possible") == ["[1,2]"]
  })
}

test "summary's JSON is valid wherever the log is cut off, and never says it's whole"
    with scenarios {
  whole = three_steps(warns_twice, :exited(0))
  with_log(whole, () => {
    entries = json_for("--max-warnings 1").at("entries").json()
    expect column(json_for(), "severity") == [`"warning"`, `"other"`]
    for size in "apart log 1\n".size..whole.size {
      write_file("log", whole[..size])
      result = run_command("summary log --json")
      expect result == flawed(result.stdout, :unfinished)
      summed = json.parse(result.stdout)
      expect not summed.at("complete").bool() and summed.at("exit").json() == "null"
      if size == whole.size - 1 { expect summed.at("entries").json() == entries }
    }
  })
}

test "summary's JSON says how the build ended" with scenarios {
  (outcome, code): (Outcome, Int) =
    each((:exited(0), 0), (:killed(9), 137), (:not_runnable, 126), (:not_found, 127))
  end = End { outcome, at: 0, was_still_open: each(false, true) }
  with_log(samples.encode([samples.start(), :end(end)]), () => {
    summed = json_for()
    expect summed.at("exit").int() == code and summed.at("complete").bool()
    expect summed.at("left_running").bool() == end.was_still_open
    expect summed.at("steps").json() == "[]" and summed.at("entries").json() == "[]"
  })
}

test "summary's JSON is valid whatever bytes the build and its command have" with scenarios {
  start = Start { command: [system.decode_file_name(['"', 0xff, '\n'])], time: Moment.epoch() }
  batch: Record = :readings([err(0, concat([`error: "a\b" `, [u8(0xff)]]))])
  with_log(samples.encode([:start(start), batch, samples.end()]), () => {
    summed = json_for()
    expect run_command("summary log").exit_code == 0
    expect summed.at("command").item(0).text() == "\"\u{fffd}\n"
    expect summed.at("entries").item(0).at("message").text() == "error: \"a\\b\" \u{fffd}"
    expect column(summed, "likely") == ["[0]"]
  })
}

// The log of a build that hung, and was stopped at its limit of 1 s.
fn timed_out(outcome: Outcome) -> List<u8> {
  all = samples.observed([out(0, "==> one\n"), err(100_000, "stuck\n")])
  end = End { outcome, at: 1_001_000, exceeded_limit: 1s }
  samples.encode([samples.start(), :readings(all), :end(end)])
}

test "every view says that a build timed out, just above its closing line" with scenarios {
  closing = """
    ---         timed out: the limit was 1.000s
    ---         killed by SIGTERM after 1.001s

    """
  (command, exit_code): (Text, u8) = each(
    ("show log", 0),
    ("show log --only out", 0),
    ("show log --only err", 0),
    ("show log --by-step", 0),
    ("summary log", 3),
  )
  with_log(timed_out(:killed(15)), () => {
    result = run_command(command)
    expect result == CommandResult { exit_code, stdout: result.stdout }
    expect result.stdout.ends_with(closing) and result.stdout.count("timed out") == 1
  })
}

test "summary's JSON says that a build timed out, and raw doesn't" with scenarios {
  with_log(timed_out(:killed(15)), () => {
    summed = json_for()
    expect summed.at("complete").bool() and summed.at("timed_out").bool()
    expect summed.at("exit").int() == 143
    expect run_command("raw log err") == CommandResult { stdout: "stuck\n" }
  })
}

test "a log from before there were time limits isn't said to have timed out" with scenarios {
  with_log(first_format, () => {
    expect json_for().at("complete").bool() and not json_for().at("timed_out").bool()
    expect not run_command(each("show log", "summary log")).stdout.contains("timed out")
  })
}

test "a build that timed out and then exited with 0 has failed, with the code 124" with scenarios {
  with_log(timed_out(:exited(0)), () => {
    result = run_command("summary log")
    expect result.exit_code == 3 and result.stdout.contains("* stuck\n")
    expect result.stdout.ends_with("exited with 0 after 1.001s\n")
    expect json_for().at("exit").int() == 124 and json_for().at("timed_out").bool()
  })
}

test "a step's line doesn't get the place of a spinner that was erased" with scenarios {
  tick = "\x08 \x08|"
  all = samples.observed([
    out(0, "==> one\n|"),
    out(900_000, tick),
    err(1_000_000, "error: in one\n"),
    out(1_100_000, tick),
    out(2_000_000, "\x08 \x08==> two\n|"),
    out(3_000_000, "\x08 \x08"),
  ])
  with_log(samples.log_of(all), () => {
    expect run_command("show log --times").stdout.lines()[1..5].join("\n") == """
      out     0.000000    1> ==> one
      ---                    probably from step 1: ==> one
      err     1.000000     * error: in one
      out     2.000000    2> ==> two
      """
    expect column(json_for(), "likely") == ["[1]"] and column(json_for(), "possible") == ["[]"]
  })
}

test "an error only keeps the place of earlier text if some of that is left" with scenarios {
  (earlier, order, likely): (Text, Text, Text) = each(
    ("|\x08 \x08", "==> one, ==> two, error: late", "[2]"),
    ("ab\x08", "==> one, aerror: late, ==> two", "[1]"),
  )
  all = samples.observed([
    out(0, "==> one\n"),
    err(200_000, earlier),
    out(400_000, "==> two\n"),
    err(600_000, "error: late\n"),
  ])
  with_log(samples.log_of(all), () => {
    rows = run_command("show log").stdout.lines().filter(row => not row.starts_with("---"))
    expect rows.map(row => copy row[layout.margin_width..]).join(", ") == order
    expect column(json_for(), "likely") == [likely]
  })
}

const deprecated = "dep.c:2:1: warning: ‘f’ is deprecated: note: use g [-Wdeprecated-declarations]"

test "a warning or an error is counted, whatever it goes on to say" with scenarios {
  (errors, totals): (Text, Text) = each(
    ("dep.c: In function ‘h’:\n{deprecated}\n", "0 errors, 1 warning, 0 others"),
    (
      "warning: In these files, tabs were found:\n  a.c\nchecked 3 files\n",
      "0 errors, 1 warning, 1 other",
    ),
    (
      "WARNING: At least one option is obsolete:\n  --old\nERROR: no input\n",
      "1 error, 1 warning, 0 others",
    ),
    (
      "a.c:1:1: warning: z\na.c:1:1: note: error: y\na.c:3:1: error: q: note: y\n",
      "1 error, 1 warning, 0 others",
    ),
  )
  with_log(three_steps(errors, :exited(0)), () => {
    expect totals_of("summary log") == totals
    expect run_command("summary log --max-warnings 0").exit_code == 4
    if errors.contains(deprecated) {
      expect column(json_for(), "message") == [json.quote(deprecated)]
    }
  })
}

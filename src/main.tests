// The tests of the commands that read a log run the real main on a simulated machine. Each
// command's are in a file of its own, such as show_command.tests. This has what they share, and
// what holds for several commands. `run` needs real terminals, so its tests are the scripts in
// test/.
import json
import server/scenarios { CommandResult, run_command, write_file }
import ./log_format { End, Outcome, Record }
import ./samples { err, out }

pub fn with_log(log: [u8], scene: fn()) {
  scenarios.run(main, autostart: false, () => {
    write_file("log", log)
    scene()
  })
}

pub fn flawed(stdout: Str, flaw: Flaw, exit_code: u8 = 1) -> CommandResult {
  CommandResult { exit_code, stdout, stderr: "apart: log: {flaw.message}\n" }
}

// Checks that `summary --json` prints one valid object, and exits as it does with text.
pub fn json_for(options: Str = "") -> json.Doc {
  result = run_command("summary log --json --color on --times {options}")
  expect result == CommandResult { ..run_command("summary log {options}"), stdout: result.stdout }
  json.parse(result.stdout)
}

// One field of each entry, as JSON.
pub fn column(summed: json.Doc, name: Str) -> List<Text> {
  summed.at("entries").items().map(entry => entry.at(name).json())
}

// The log of a build that hung, and was stopped at its limit of 1 s.
pub fn timed_out(outcome: Outcome) -> List<u8> {
  all = samples.observed([out(0, "==> one\n"), err(100_000, "stuck\n")])
  end = End { outcome, at: 1_001_000, exceeded_limit: 1s }
  samples.encode([samples.start(), :readings(all), :end(end)])
}

// An earlier build of this program wrote it.
const first_format: [u8] = embed "golden/first_format.bin"

test "a log from before terminal modes were recorded is still read" with scenarios {
  with_log(first_format, () => {
    expect run_command("raw log out") == CommandResult { stdout: "a\r\n" }
    expect run_command("raw log err") == CommandResult { stdout: "b" }
  })
}

test "a log from before there were time limits isn't said to have timed out" with scenarios {
  with_log(first_format, () => {
    expect json_for().at("complete").bool() and not json_for().at("timed_out").bool()
    expect not run_command(each("show log", "summary log")).stdout.contains("timed out")
  })
}

test "every reader says if a process was left running, and nothing else changes" with scenarios {
  warning = "a process was left running, and any more that it writes isn't logged\n"
  outcome: Outcome = each(:exited(0), :exited(2), :killed(9))
  mode: Record = :output_mode(each(Stream.all), :adds_cr)
  records = [samples.start(), mode, :readings([out(1, "a\n"), err(2, "b")])]
  end = End { outcome, at: 2_000_000 }
  command = each(
    "raw log out",
    "raw log err",
    "show log",
    "show log --only out",
    "show log --by-step",
    "summary log",
  )
  with_log(samples.encode(records + [:end(end)]), () => {
    whole = run_command(command)
    expect not (whole.stdout + whole.stderr).contains(warning)

    write_file("log", samples.encode(records + [:end(End { ..end, was_still_open: true })]))
    cut_off = run_command(command)
    if command.starts_with("raw") {
      expect cut_off == CommandResult { ..whole, stderr: "apart: log: {warning}{whole.stderr}" }
    } else {
      expect cut_off.stdout.count(warning) == 1
      expect whole
        == CommandResult { ..cut_off, stdout: cut_off.stdout.replace("---         {warning}", "") }
    }
  })
}

test "every view says that a build timed out, just above its closing line" with scenarios {
  closing = """
    ---         timed out: the limit was 1.000s
    ---         killed by SIGTERM after 1.001s

    """
  (command, exit_code): (Text, u8) = each(
    ("show log", 0),
    ("show log --only out", 0),
    ("show log --only err", 0),
    ("show log --by-step", 0),
    ("summary log", 3),
  )
  with_log(timed_out(:killed(15)), () => {
    result = run_command(command)
    expect result == CommandResult { exit_code, stdout: result.stdout }
    expect result.stdout.ends_with(closing) and result.stdout.count("timed out") == 1
  })
}

test "summary's JSON says that a build timed out, and raw doesn't" with scenarios {
  with_log(timed_out(:killed(15)), () => {
    summed = json_for()
    expect summed.at("complete").bool() and summed.at("timed_out").bool()
    expect summed.at("exit").int() == 143
    expect run_command("raw log err") == CommandResult { stdout: "stuck\n" }
  })
}

test "a step's line doesn't get the place of a spinner that was erased" with scenarios {
  tick = "\x08 \x08|"
  all = samples.observed([
    out(0, "==> one\n|"),
    out(900_000, tick),
    err(1_000_000, "error: in one\n"),
    out(1_100_000, tick),
    out(2_000_000, "\x08 \x08==> two\n|"),
    out(3_000_000, "\x08 \x08"),
  ])
  with_log(samples.log_of(all), () => {
    expect run_command("show log --times").stdout.lines()[1..5].join("\n") == """
      out     0.000000    1> ==> one
      ---                    probably from step 1: ==> one
      err     1.000000     * error: in one
      out     2.000000    2> ==> two
      """
    expect column(json_for(), "likely") == ["[1]"] and column(json_for(), "possible") == ["[]"]
  })
}

test "an error only keeps the place of earlier text if some of that is left" with scenarios {
  (earlier, order, likely): (Text, Text, Text) = each(
    ("|\x08 \x08", "==> one, ==> two, error: late", "[2]"),
    ("ab\x08", "==> one, aerror: late, ==> two", "[1]"),
  )
  all = samples.observed([
    out(0, "==> one\n"),
    err(200_000, earlier),
    out(400_000, "==> two\n"),
    err(600_000, "error: late\n"),
  ])
  with_log(samples.log_of(all), () => {
    rows = run_command("show log").stdout.lines().filter(row => not row.starts_with("---"))
    expect rows.map(row => copy row[layout.margin_width..]).join(", ") == order
    expect column(json_for(), "likely") == [likely]
  })
}

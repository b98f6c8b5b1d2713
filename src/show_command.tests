// Runs `apart show`.
import server/scenarios { CommandResult, run_command }
import ./main { flawed, with_log }
import ./samples { err, out }

test "show prints the command, the lines and the outcome, in color only if it's asked"
    with scenarios {
  with_log(samples.log_of([out(1, "\x1b[32mok\n")]), () => {
    stdout = """
      ---         1970-01-01T00:00:00.000Z: make -k
      out       | ok
      ---         exited with 0 after 2.500s

      """
    expect run_command("show log") == CommandResult { stdout }
    expect run_command("show log --color on").stdout.contains("\x1b[0;32mok\x1b[0m\n")
    expect not run_command("show log --only err").stdout.contains("ok")
  })
}

test "show prints the last words of a build whose recording was cut off" with scenarios {
  with_log(samples.encode([samples.start(), :readings([err(1, "out of mem")])]), () => {
    result = run_command("show log")
    expect result == flawed(result.stdout, :unfinished)
    expect result.stdout.ends_with("out of mem\n")
  })
}

test "a reader can group the errors by step, and change what counts as one" with scenarios {
  log = samples.log_of(samples.observed([out(0, "cc a.c\nstage\n"), err(10_000, "oops\n")]))
  with_log(log, () => {
    stdout = """
      ---         1970-01-01T00:00:00.000Z: make -k
      ---         probably from step 1: cc a.c
      err       * oops
      ---         exited with 0 after 2.500s

      """
    expect run_command("show log --by-step") == CommandResult { stdout }
    expect run_command("show log --by-step --step st*").stdout.contains("from step 1: stage\n")
    expect run_command("show log --by-step --margin 10ms").stdout.contains("or from step 1: cc")
    expect run_command("show log {each("--margin=-1ms", "--by-step --only out")}").exit_code == 2
  })
}

test "a carriage return inside an error hides none of it" with scenarios {
  first = "a.sh: 2: mkae\r"
  rest = ": not found\nno target 'all\r'.\n10%\r50%\rdone\r\n"
  with_log(samples.log_of(samples.observed([err(0, first), err(100_000, rest)])), () => {
    stdout = """
      ---         1970-01-01T00:00:00.000Z: make -k
      err       * a.sh: 2: mkae^M: not found
      err       * no target 'all^M'.
      err       * done
      ---         exited with 0 after 2.500s

      """
    expect run_command("show log") == CommandResult { stdout }
    expect run_command("show log --by-step") == CommandResult {
      stdout: stdout.replace("-k\n", "-k\n---         probably from before any step\n"),
    }

    expect run_command("raw log err") == CommandResult { stdout: first + rest }
  })
}

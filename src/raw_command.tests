// Runs `apart raw`. Since it prints the least of its own, it's also used to try damaged logs.
import server/scenarios { CommandResult, run_command, write_file }
import ./log_format { Record }
import ./main { flawed, with_log }
import ./samples { err, out }

test "raw prints one stream and nothing else" with scenarios {
  with_log(samples.log_of([out(1, "a\r"), err(2, "\x1b[31mb"), out(3), out(4, "\nc")]), () => {
    expect run_command("raw log out") == CommandResult { stdout: "a\r\nc" }
    expect run_command("raw log err") == CommandResult { stdout: "\x1b[31mb" }
  })
}

test "raw prints a stream whose terminal was changed, but doesn't vouch for it" with scenarios {
  batch: Record = :readings([out(1, "hi\r\n\r"), err(1, "oops\r\n")])
  with_log(
    samples.encode([samples.start(), :output_mode(:out, :adds_cr), batch, samples.end()]),
    () => {
      expect run_command("raw log out") == flawed("hi\n\r", :in_doubt)
      expect run_command("raw log err") == CommandResult { stdout: "oops\r\n" }
    },
  )
}

test "a log that's cut off anywhere is never taken for a whole one" with scenarios {
  whole = samples.log_of([out(1, "a"), out(2, "b")])
  with_log(
    whole,
    () => for size in 0..whole.size {
      write_file("log", whole[..size])
      result = run_command("raw log out")
      expect "ab".starts_with(result.stdout)
      if size < "apart log 1\n".size {
        expect result == flawed("", :not_a_log, 2)
      } else {
        expect result == flawed(result.stdout, :unfinished)
      }
    },
  )
}

test "what comes before the damage is still printed" with scenarios {
  var log = samples.log_of([out(1, "good"), out(2, "spoiled"), out(3, "later")])
  log[log.find_bytes("spoiled") else panic("the log has the bytes as they are")] = 'S'
  with_log(log, () => {
    expect run_command("raw log out") == flawed("good", :damaged)
  })
}

test "a whole record that's missing is damage" with scenarios {
  var log = samples.log_of([out(1, "a"), out(2, "b")])
  log.remove_range(
    samples.encode([samples.start()]).size,
    samples.encode([samples.start(), :readings([out(1, "a")])]).size,
  )
  with_log(log, () => { expect run_command("raw log out") == flawed("", :damaged) })
}

test "records that the runner would never write count as damage" with scenarios {
  log = each(
    samples.encode([samples.end()]),
    samples.encode([samples.start(), samples.start(), samples.end()]),
    samples.encode([samples.start(), samples.end(), samples.end()]),
    samples.log_of([out(2), out(1)]),
  )
  with_log(log, () => { expect run_command("raw log out") == flawed("", :damaged) })
}

test "a missing log is reported" with scenarios {
  with_log([], () => {
    expect run_command("raw other out")
      == CommandResult { exit_code: 2, stderr: "apart: \"other\": no such file or folder\n" }
  })
}

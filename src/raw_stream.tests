import ./samples { err, out }

// Standard output's bytes, and whether they're in doubt.
fn recovered(records: [Record]) -> (List<u8>, Bool) {
  var raw = RawStream(:out), bytes = List<u8>()
  for record in records { bytes.append(raw.add(record)) }
  (concat([bytes, raw.rest()]), raw.is_in_doubt)
}

table Byte  | value: u8 {
  letter    | 'a'
  back      | '\r'
  line_feed | '\n'
}

test "just the CRs that a terminal added are taken out, wherever the reads end" (
  before: List<Byte>,
  during: List<Byte>,
  after: List<Byte>,
  size: u8,
) {
  var records = List<Record>(), written = List<u8>()
  for phase, part in [before, during, after] {
    if phase > 0 {
      records.push(:output_mode(:out, if phase == 1 { :adds_cr } else { :exact }))
    }

    // A CR that's the last byte before a change could be half of the terminal's CR LF.
    bytes = part.map(byte => byte.value) + ['.']
    delivered = if phase == 1 { bytes.replace("\n", "\r\n") } else { copy bytes }
    for piece in delivered.chunks(1 + size % 3) { records.push(:readings([out(0, piece)])) }
    written.extend(bytes)
  }

  expect recovered(records) == (written, true)
}

test "a CR at the very end is kept" {
  expect recovered([:output_mode(:out, :adds_cr), :readings([out(0, "a\r")])]).0 == "a\r".bytes
}

test "other processing can't be undone, and is admitted" {
  (bytes, is_in_doubt) = recovered([:output_mode(:out, :other), :readings([out(0, "A\r\n")])])
  expect bytes == "A\r\n".bytes and is_in_doubt
}

test "a change to the other terminal, or after the last byte, leaves no doubt" {
  (bytes, is_in_doubt) = recovered([
    :output_mode(:err, :adds_cr),
    :readings([out(0, "a\r\n"), err(0, "b\r\n")]),
    :output_mode(:out, :adds_cr),
    :readings([out(0), err(0)]),
  ])
  expect bytes == "a\r\n".bytes and not is_in_doubt
}

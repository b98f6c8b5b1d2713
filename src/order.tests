import ./samples { err, out }

// Whether the first piece among these readings is known to have come before the last one.
fn is_ordered(all: [Reading]) -> Bool {
  var observer = Observer.new(), stamps = List<Stamp>()
  for reading in all {
    stamp = observer.stamp(reading)
    if not reading.bytes.is_empty() { stamps.push(stamp) }
  }

  stamps[0].is_known_before(stamps[stamps.size - 1])
}

test "the order is known if the second stream was found empty in between" {
  expect is_ordered([out(1, "a"), err(1), err(1, "b")])
  expect is_ordered([err(1, "a"), out(1), err(1), out(1, "b")])
}

test "a long time between two reads shows nothing" {
  expect not is_ordered([out(1, "a"), err(60_000_000, "b")])
  expect not is_ordered([err(0), out(1, "a"), out(2), err(60_000_000, "b")])
}

test "one stream's own order is always known" { expect is_ordered([out(1, "a"), out(1, "b")]) }

test "a sweep takes turns until both streams are empty" {
  var waiting = PerStream<Int> { out: 0, err: 2 }
  all = readings.sweep(stream => {
    if waiting.of(stream) == 0 { return Reading { stream, at: 0, bytes: [] } }
    waiting.of(stream) -= 1
    Reading { stream, at: 0, bytes: ['x'] }
  })

  expect all == [out(0), err(0, "x"), out(0), err(0, "x"), out(0), err(0)]
}

test "a sweep ends even if the build never pauses" {
  expect readings.sweep(stream => Reading { stream, at: 0, bytes: ['x'] }).size == 256
}

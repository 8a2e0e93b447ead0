test "the first signal names the stop, and only one after the gap aborts" {
  (first, second) = (each(unix.SignalKind.int, :term, :hup), each(unix.SignalKind.int, :term, :hup))
  var stop = Stop()
  began = Clock.monotonic()
  expect not stop.end_gap_if_due(began + 1h) and stop.signal() is none
  expect stop.request(first, began) and stop.gap_due() == began + 500ms
  expect not stop.end_gap_if_due(began + 499ms)

  // This one is read late, but may have been sent at once.
  expect not stop.request(second, began + 1s) and not stop.must_abort()
  expect stop.end_gap_if_due(began + 1s) and stop.gap_due() == MonotonicTime.distant_future()
  expect not stop.request(second, began + 1s)
  expect stop.must_abort() == (second is not :hup) and stop.signal() == first
}

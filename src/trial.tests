import ./scheduler { Waits }

fn measured(throughput: Throughput, queueing: Size = 0, storage: Size = 0) -> Measurement {
  Measurement {
    throughput,
    waits: Waits { queueing, storage },
    ended: meter.Tally { jobs: 8 },
    length: 10s,
  }
}

fn between(opening: Measurement, closing: Measurement) -> Trial {
  Trial { baseline_size: 4, size: 5, opening, during: measured(5000), closing }
}

test "baselines may differ by the limit, and no more, in either direction" {
  expect between(measured(1000), measured(900)).flaw(10) is none
  expect between(measured(1000), measured(899)).flaw(10) == :throughput_moved
  expect between(measured(899), measured(1000)).flaw(10) == :throughput_moved
  expect between(measured(0), measured(0)).flaw(10) == :no_bytes
}

test "the waits show a change in load that the throughput doesn't" {
  expect between(measured(1000), measured(1000, 20, 20)).flaw(10) is none
  expect between(measured(1000), measured(1000, queueing: 21)).flaw(10) == :queueing_moved
  expect between(measured(1000, storage: 21), measured(1000)).flaw(10) == :storage_moved
  unseen = Measurement { ..measured(1000), waits: none }
  expect between(measured(1000, 90), unseen).flaw(10) is none
}

test "above 100%, queueing may differ by a fifth of the larger, and no more" {
  expect between(measured(1000, 2000), measured(1000, 1600)).flaw(10) is none
  expect between(measured(1000, 1599), measured(1000, 2000)).flaw(10) == :queueing_moved
  expect between(measured(1000, 100), measured(1000, 79)).flaw(10) == :queueing_moved
}

test "the bottleneck is what the added workers wait for" {
  steady = between(measured(1000, 2, 60), measured(1000, 2, 60))
  expect Trial { ..steady, during: measured(1000, 21, 48) }.bottleneck() == :processors
  expect Trial { ..steady, during: measured(1000, 2, 68) }.bottleneck() == :storage
  expect Trial { ..steady, during: measured(1000, 2, 48) }.bottleneck() is none
  expect Trial { ..steady, size: 3, during: measured(1000, 90, 0) }.bottleneck() is none
}

// The terms that the runner's claims use. They're written apart from the code that they check, even
// where they look like copies of it, so that one slip can't change both.
part of runner

// What holds across any stretch of the event loop.
spec fn Runner.follows_from(self, earlier: Runner) -> Bool {
  @items == earlier.items
    and @pool.launched == earlier.pool.launched + launches()
    and @pool.launched >= earlier.pool.launched
    and (not @is_draining or earlier.is_draining or has_cause_to_drain())
    and (@is_draining or not has_write_failed())
    and @keeps_journal(earlier)
    and @stops_only_as_asked(earlier)
}

// A refused start isn't a launch.
spec fn launches() -> Int {
  Jobs.launch.calls.count(call => call.result is not some(:refused(_)))
}

spec fn Runner.is_launching(self) -> Bool { @pool.launched < @pool.total and not @is_draining }

// It's this item's turn, it has been recorded if there's a journal, and no write has failed.
spec fn Runner.may_launch(self, item: Item) -> Bool {
  @items.get(@pool.launched + launches()) == item
    and (@journal is none or is_recorded(item))
    and not has_write_failed()
}

spec fn Runner.is_within_size_and_cap(self) -> Bool {
  @pool.running <= @tuner.size()
    and if @tuner.cap is some(cap) { @pool.running <= cap } else { true }
}

// No item is left waiting while there's room for it, unless its start was refused.
spec fn Runner.is_filled(self) -> Bool {
  not @is_launching() or @is_refused or @pool.running >= @tuner.size() >= @tuner.policy.min
}

spec fn was_refused() -> Bool { Jobs.launch returned :refused(_) }

// After a refusal, the run stops exactly if no job is left to end or the journal can't be written.
spec fn Runner.drains_only_if_stuck(self) -> Bool {
  @is_draining == (@pool.running == 0 or has_write_failed())
}

// The only reasons to leave any item out.
spec fn has_cause_to_drain() -> Bool {
  Runner.interrupt called or Jobs.launch returned :refused(_) | :uncertain or has_write_failed()
}

spec fn has_write_failed() -> Bool { Journal.record failed or Journal.take_back failed }

spec fn is_recorded(item: Item) -> Bool {
  last Journal.record(_, name, state) returned _ and name == item.name and state is :unfinished
}

spec fn Runner.keeps_journal(self, earlier: Runner) -> Bool {
  (@journal is none) == (earlier.journal is none)
}

spec fn was_just_received(signal: unix.SignalKind) -> Bool {
  last sockets.SignalQueue.next returned some(signal)
}

// Each launch has its own check for a signal, which found none.
spec fn has_just_found_no_signal() -> Bool {
  sockets.SignalQueue.next.calls.size > Jobs.launch.calls.size
    and last sockets.SignalQueue.next returned none
}

// Each step toward an abort takes a signal of its own.
spec fn Runner.stops_only_as_asked(self, earlier: Runner) -> Bool {
  @stop.signals_needed() <= earlier.stop.signals_needed() + Runner.interrupt.calls.size
}

spec fn Runner.has_new_phase(self, earlier: Meter, now: MonotonicTime) -> Bool {
  @phase_began == now
    and if @tuner.size() == earlier.size {
      @meter == Meter(@tuner.size(), @pool.running, @window_length, earlier.holdovers())
    } else {
      @meter == Meter(@tuner.size(), @pool.running, @window_length, @jobs.lines_on_time())
    }
}

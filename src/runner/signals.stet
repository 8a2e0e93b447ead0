// Acts on the signals that stop a run or cap its pool.
part of runner

fn Runner.handle_unread(edit self, signals: sockets.SignalQueue) {
  // No request to stop is left unread behind another signal.
  claim last sockets.SignalQueue.next returned none
  claim @is_draining == old @is_draining or (@is_draining and Runner.interrupt called)
  claim @stops_only_as_asked(old self)

  while signals.next(wait: 0s) is some(signal) { @handle_signal(signal, Clock.monotonic()) }
}

fn Runner.handle_signal(edit self, signal: unix.SignalKind, now: MonotonicTime) {
  // Every signal but these two is a request to stop.
  claim Runner.interrupt.calls.size == if signal is :usr1 | :usr2 { 0 } else { 1 }
  claim before Runner.interrupt(_, passed, _) { passed == signal }
  claim @stops_only_as_asked(old self)
  claim if signal is :usr1 | :usr2 {
    @is_draining == old @is_draining and @summary == old @summary and @stop == old @stop
  } else {
    @is_draining or not old @is_draining
  }

  // No signal makes the pool larger.
  claim @tuner.size() <= (old @tuner).size()

  // The cap is set or lifted exactly when the user asks while there are items to launch.
  claim if (old self).is_launching() and signal is :usr1 {
    @tuner.size() == max(old @tuner.kept / 2, @tuner.policy.min)
      and @tuner.cap == @tuner.size()
      and @has_new_phase(old @meter, now)
  } else {
    @meter == old @meter
      and @phase_began == old @phase_began
      and if (old self).is_launching() and signal is :usr2 {
        @tuner.cap is none and @tuner.phase == old @tuner.phase and @tuner.kept == old @tuner.kept
      } else {
        @tuner == old @tuner
      }
  }

  match signal {
    :usr1 => if @has_more_to_launch() { @cap_pool(now) }
    :usr2 => if @has_more_to_launch() and @tuner.lift_cap() { log("cap: lifted") }
    else => @interrupt(signal, now)
  }
}

fn Runner.cap_pool(edit self, now: MonotonicTime) {
  claim any report.cap(size) returned line { @tuner.cap == size and log(line) called }
  claim any report.plan(worded) returned line { worded == @tuner and log(line) called }

  @tuner.halve()
  log(report.cap(@tuner.kept))
  @begin_phase(now)
}

fn Runner.interrupt(edit self, signal: unix.SignalKind, now: MonotonicTime) {
  proved require signal is not :usr1 and signal is not :usr2
  claim @stop.has_heard(old @stop, signal, now)

  if not @stop.request(signal, now) { return }
  @is_draining = true
  log("stopping: waiting for {@pool.running} running jobs. Signal again to end them")
}

// A signal doesn't say when it was sent, and rush may have been held up since, as by a full log. So
// one is only known to be later than the gap if the queue has been emptied after that.
fn Runner.end_gap_if_due(edit self, signals: sockets.SignalQueue, now: MonotonicTime) {
  claim if old @stop.stage is :in_gap(first) and now - first.at >= 500ms {
    @stop.stage == :past_gap(first, now) and last sockets.SignalQueue.next returned none
  } else {
    @stop == old @stop and sockets.SignalQueue.next never called
  }

  if not @stop.end_gap_if_due(now) { return }
  while signals.next(wait: 0s) is not none {}
}

// How far the user has got with stopping a run. The first signal stops the launches, and another
// ends the running jobs, but only if it comes after a gap.
import unix

// timeout(1) sends its signal twice at once, and a terminal that closes may repeat SIGHUP. Neither
// is the user insisting.
const gap_length = 500ms

// The first signal to stop, and when it was read.
pub data Request { signal: unix.SignalKind, at: MonotonicTime }

pub type Stage =
  | not_requested
  | in_gap(Request)
  | past_gap(Request, gap_ended: MonotonicTime)
  | aborting(Request, gap_ended: MonotonicTime)

pub type Stop { pub readonly stage: Stage = :not_requested }
  // Nothing aborts until half a second after the first signal.
  claim if @stage is :past_gap(first, ended) | :aborting(first, ended) { ended - first.at >= 500ms }
  // Rush never ends by SIGUSR1 or SIGUSR2.
  claim @signal() is not some(:usr1 | :usr2)

pub fn Stop.new() -> Stop { Stop {} }

// The signal that rush ends by, which is the first.
pub fn Stop.signal(self) -> unix.SignalKind? {
  match @stage {
    :not_requested => none
    :in_gap(first) | :past_gap(first, _) | :aborting(first, _) => first.signal
  }
}

pub fn Stop.must_abort(self) -> Bool { @stage is :aborting(_, _) }

// Takes a signal to stop, and returns whether it's the first.
pub fn Stop.request(edit self, signal: unix.SignalKind, now: MonotonicTime) -> Bool {
  proved require signal is not :usr1 and signal is not :usr2
  claim result == (old @stage is :not_requested) and @has_heard(old self, signal, now)

  match @stage {
    :not_requested => {
      @stage = :in_gap(Request { signal, at: now })
      return true
    }
    :past_gap(first, ended) => if signal is not :hup { @stage = :aborting(first, ended) }
    :in_gap(_) | :aborting(_, _) => {}
  }

  false
}

// The gap runs from the first signal, and once it has ended any but SIGHUP aborts.
pub spec fn Stop.has_heard(
  self,
  earlier: Stop,
  signal: unix.SignalKind,
  at: MonotonicTime,
) -> Bool {
  if earlier.stage is :not_requested {
    @stage == :in_gap(Request { signal, at })
  } else if earlier.stage is :past_gap(first, ended) and signal is not :hup {
    @stage == :aborting(first, ended)
  } else {
    self == earlier
  }
}

// When the gap is due to end, which is never unless it's under way.
pub fn Stop.gap_due(self) -> MonotonicTime {
  if @stage is :in_gap(first) { first.at + gap_length } else { MonotonicTime.distant_future() }
}

// Ends the gap if it's due, and returns whether it did.
pub fn Stop.end_gap_if_due(edit self, now: MonotonicTime) -> Bool {
  :in_gap(first) = @stage else return false
  if now - first.at < gap_length { return false }
  @stage = :past_gap(first, now)
  true
}

// The fewest signals that it takes to get this far.
pub spec fn Stop.signals_needed(self) -> Int {
  match @stage {
    :not_requested => 0
    :in_gap(_) | :past_gap(_, _) => 1
    :aborting(_, _) => 2
  }
}

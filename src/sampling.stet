// Decides when to sample /proc, so that the readings cost the machine little.
import ./jobs { Jobs }
import ./report { log }
import ./scheduler { Sampler, Waits }

// The pause after a sample is this many times as long as the sample took, or the minimum. So
// sampling takes at most 2% of one processor, besides the one sample that each window is owed.
const pause_factor = 50
const min_pause = 20ms

pub type PacedSampler {
  sampler: Sampler = Sampler(),
  last_began: MonotonicTime = MonotonicTime.distant_past(),
  pause_ends: MonotonicTime = MonotonicTime.distant_past(),
  has_warned: Bool = false,
}

pub fn PacedSampler.new() -> PacedSampler { PacedSampler {} }

// On a crowded machine rush queues too, so a pause can outlast several windows. An open window gets
// a sample at its `midpoint` all the same, or the crowding would go unseen.
pub fn PacedSampler.next_due(self, midpoint: MonotonicTime?) -> MonotonicTime {
  if midpoint is some(owed) and @last_began < owed { min(@pause_ends, owed) } else { @pause_ends }
}

pub fn PacedSampler.sample_if_due(edit self, running: Jobs, midpoint: MonotonicTime?) {
  began = Clock.monotonic()
  if began < @next_due(midpoint) { return }
  _ = @sampler.sample(running.roots(), began) catch e {
    if not @has_warned { log("warning: some scheduler readings will be missing: {e}") }
    @has_warned = true
  }

  ended = Clock.monotonic()
  @last_began = began
  @pause_ends = ended + max(min_pause, (ended - began) * pause_factor)
}

// Returns what was seen since the last `reset`, or none if no job was.
pub fn PacedSampler.waits(self) -> Waits? { @sampler.waits() }

// Forgets what was seen. The pause goes on.
pub fn PacedSampler.reset(edit self) { @sampler.reset() }

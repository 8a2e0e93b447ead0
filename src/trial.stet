// What one experiment shows: a measurement at another size, between two at the usual size.
import ./meter { Measurement, Throughput }
import ./pool { Workers }

pub type Percent = Int where 0 <= it <= 100

pub data Trial {
  baseline_size: Workers,
  size: Workers,
  opening: Measurement,
  during: Measurement,
  closing: Measurement,
}

pub type Flaw = no_bytes | throughput_moved | queueing_moved | storage_moved
pub type Bottleneck = processors | storage

// The waits are sampled, so they're rougher than the throughput.
const max_wait_drift = 20

// Whether they differ by no more than `drift` percent of the larger.
pub fn agree(a: Throughput, b: Throughput, drift: Percent) -> Bool {
  (max(a, b) - min(a, b)) * 100 <= max(a, b) * drift
}

// Up to 100, the limit is in percentage points. Jobs with many threads can queue for thousands of
// percent, and the noise grows with that, so beyond 100 it's a share of the larger reading.
fn waits_agree(a: Size, b: Size) -> Bool {
  (a - b).abs() <= max_wait_drift or agree(a, b, max_wait_drift)
}

// Returns why the trial has to be discarded, if it does.
pub fn Trial.flaw(self, drift: Percent) -> Flaw? {
  claim (result is none) == @has_steady_baselines(drift)

  // Sampled readings that are within a tenth of each other never cost a trial, however large they
  // are. Otherwise noise alone could stop the tuning.
  claim if @opening.waits is some(first) and @closing.waits is some(second) {
    not (result is some(:queueing_moved) and is_within_a_tenth(first.queueing, second.queueing))
      and not (result is some(:storage_moved) and is_within_a_tenth(first.storage, second.storage))
  }

  if @opening.throughput == 0 or @closing.throughput == 0 { return :no_bytes }
  if not agree(@opening.throughput, @closing.throughput, drift) { return :throughput_moved }
  if @opening.waits is some(first) and @closing.waits is some(second) {
    if not waits_agree(first.queueing, second.queueing) { return :queueing_moved }
    if not waits_agree(first.storage, second.storage) { return :storage_moved }
  }

  none
}

spec fn is_within_a_tenth(a: Int, b: Int) -> Bool { 10 * min(a, b) >= 9 * max(a, b) }

pub spec fn Trial.has_steady_baselines(self, drift: Int) -> Bool {
  keeps_up_with(@opening, @closing, drift) and keeps_up_with(@closing, @opening, drift)
}

spec fn keeps_up_with(one: Measurement, other: Measurement, drift: Int) -> Bool {
  one.throughput > 0
    and one.throughput * 100 >= other.throughput * (100 - drift)
    and if one.waits is some(mine) and other.waits is some(theirs) {
      is_nearly(mine.queueing, theirs.queueing) and is_nearly(mine.storage, theirs.storage)
    } else {
      true
    }
}

spec fn is_nearly(mine: Int, theirs: Int) -> Bool { mine + 20 >= theirs or mine * 5 >= theirs * 4 }

pub fn Trial.baseline(self) -> Throughput {
  claim 0 <= @opening.throughput + @closing.throughput - 2 * result <= 1

  (@opening.throughput + @closing.throughput) / 2
}

// Returns what took up most of the workers that the trial added, if the readings show that.
pub fn Trial.bottleneck(self) -> Bottleneck? {
  usual = try @opening.waits
  tried = try @during.waits

  // These are in hundredths of a worker.
  added = (@size - @baseline_size) * 100
  queueing = tried.queueing * @size - usual.queueing * @baseline_size
  storage = tried.storage * @size - usual.storage * @baseline_size
  if added <= 0 or max(queueing, storage) * 2 < added { return none }
  if queueing > storage { :processors } else { :storage }
}

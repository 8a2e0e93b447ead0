// Decides the pool's size, by a cycle of baseline, trial and baseline again. It's given
// measurements, and knows nothing of processes or clocks.
import ./curve { Choice, Curve, Point }
import ./meter { Measurement, Tally }
import ./pool { Workers }
import ./scheduler { Waits }
import ./trial { Flaw, Percent, Trial }

pub data Policy {
  min: Workers,
  max: Workers,
  tolerance: Percent,
  drift: Percent,
  max_queueing: Size,
} where min <= max

pub fn Policy.allows(self, size: Int) -> Bool { @min <= size <= @max }

spec fn Policy.finds_crowded(self, measured: Measurement) -> Bool {
  measured.waits is some(waits) and waits.queueing > @max_queueing
}

pub type Phase =
  | baseline
  | holding(Obstacle)  // It's taking another baseline, since there was nothing to try.
  | trying(size: Workers, opening: Measurement)
  | returning(size: Workers, opening: Measurement, during: Measurement)

pub type Obstacle = bounds | queueing | slow_jobs

pub type Verdict = discarded(Trial, Flaw) | accepted(Trial, Choice, has_load_changed: Bool)

type Direction = smaller | larger

// A trial of this size made jobs fail, so for a while the pool stays below it.
pub data Ban { size: Workers, measurements_left: Size }

pub type Tuner {
  pub readonly policy: Policy,
  pub readonly kept: Workers,
  pub readonly phase: Phase = :baseline,
  // A lower maximum that the user has set for now.
  pub readonly cap: Workers? = none,
  pub readonly ban: Ban? = none,
  curve: Curve,
  // Which way to try next. With none, the scheduler's readings decide.
  direction: Direction? = none,
  // Counts the trials that have left the size alone, round and round, to vary the step.
  misses: Misses = 0,
}
  claim @policy.allows(@kept)
  claim every point in @curve.points { @policy.allows(point.size) }
  claim if @phase is :trying(size, _) | :returning(size, _, _) {
    @policy.allows(size) and size != @kept
  }
  // Nothing that's banned or above a cap is kept or tried, or on record for a verdict to move to.
  claim @kept <= @ceiling() and (@cap else @policy.max) <= @policy.max
  claim every point in @curve.points { point.size <= @ceiling() }
  claim if @phase is :trying(size, _) | :returning(size, _, _) { size <= @ceiling() }
  // No trial is so small that a cap would add workers to it.
  claim if @phase is :trying(size, _) { size >= @kept / 2 }

// A step is a quarter of the pool, to cover ground. When that has missed both ways it's an eighth,
// and then a sixteenth, to find the exact size.
const step_divisors = [4, 4, 8, 8, 16, 16]
type Misses = Int where 0 <= it < 6

// With this much queueing, in percent, a smaller pool is the better guess.
const notable_queueing = 20

// A trial is given this many times as long as its baseline took.
const patience = 10

// A larger trial is failing once this many of its jobs have failed, and their share is more than
// this many percentage points above its baseline's.
const min_failures = 8
const max_failure_rise = 20

const ban_measurements = 100

pub fn Tuner.new(policy: Policy, start: Workers) -> Tuner {
  require policy.allows(start)

  Tuner { policy, kept: start, curve: Curve() }
}

// The size that the pool should have now.
pub fn Tuner.size(self) -> Workers {
  claim @policy.min <= result <= @policy.max
  claim if @cap is some(cap) { result <= cap }
  claim if @ban is some(ban) { result < ban.size and @kept < ban.size }

  if @phase is :trying(size, _) { size } else { @kept }
}

// Whether this many slow jobs fill a smaller pool that's on trial, so that nothing can be launched.
pub fn Tuner.is_stalled_by(self, slow_jobs: Size) -> Bool {
  @size() < @kept and @size() <= slow_jobs
}

// The largest size that it may keep or try.
fn Tuner.ceiling(self) -> Int {
  allowed = @cap else @policy.max
  if @ban is some(ban) { min(allowed, ban.size - 1) } else { allowed }
}

// Caps the pool at half the size that's kept, or at the user's minimum, and starts afresh there.
pub fn Tuner.halve(edit self) {
  claim @kept == max(old @kept / 2, @policy.min) and @cap == @kept and @policy == old @policy
  claim @phase is :baseline and @curve.points.is_empty() and @direction is none and @misses == 0
  claim @ban == old @ban

  // It never asks for more workers, even during the trial of a smaller pool.
  claim @size() <= (old self).size()

  cap = max(@kept / 2, @policy.min)
  self = Tuner { ..Tuner(@policy, cap), cap, ban: @ban }
}

// Returns false if there was no cap.
pub fn Tuner.lift_cap(edit self) -> Bool {
  claim result == (old @cap is not none) and self == Tuner { ..old self, cap: none }

  @cap.take() is not none
}

// Takes a measurement at the current size. There's a verdict if that completes a trial.
pub fn Tuner.observe(edit self, measured: Measurement, slow_jobs: Size) -> Verdict? {
  claim @policy == old @policy and @cap == old @cap

  // A ban lasts for just as many measurements as it had left.
  claim if old @ban is some(ban) and ban.measurements_left > 1 {
    @ban == Ban { size: ban.size, measurements_left: ban.measurements_left - 1 }
  } else {
    @ban is none
  }

  // A trial is followed by a return to the earlier size, and only that by a verdict.
  claim if @phase is :trying(_, opening) { opening == measured and @kept == (old self).size() }
  claim if old @phase is :trying(size, opening) {
    @size() == old @kept and @phase == :returning(size, opening, measured)
  }

  claim if old @phase is :returning(size, opening, during) {
    result is some(:discarded(judged, _) | :accepted(judged, _, _))
      and judged == Trial { baseline_size: old @kept, size, opening, during, closing: measured }
      and (result is some(:accepted(_, _, _))) == judged.has_steady_baselines(@policy.drift)
  } else {
    result is none
  }

  // Only an accepted trial changes the size that's kept, or what has been observed.
  claim if result is some(:accepted(_, choice, _)) {
    @kept == choice.kept.size and @curve.is_smallest_near_best(choice.kept, @policy.tolerance)
  } else {
    @kept == old @kept and @curve == old @curve
  }

  // It adds its two observations, and the others are scaled to its baseline unless the load has
  // changed.
  claim if result is some(:accepted(judged, _, false)) {
    older = (old @curve).scaled_to(Point { size: old @kept, throughput: judged.baseline() })
    @curve.points.has(older.averaged(judged.baseline_size, judged.baseline()))
      and @curve.points.has(older.averaged(judged.size, judged.during.throughput))
      and every point in older.points {
        point.size == judged.baseline_size or point.size == judged.size or @curve.points.has(point)
      }
  }

  // However the machine has slowed, no older result looks better beside the new baseline than it
  // did beside the old one.
  claim if result is some(:accepted(judged, _, _)) {
    baseline = Point { size: old @kept, throughput: judged.baseline() }
    @curve.flatters_nothing_in(old @curve, baseline, judged.size)
  }

  // The load has changed if the baseline is too far from the same size's record, and only then.
  claim if result is some(:accepted(judged, _, has_load_changed)) {
    has_load_changed == any point in old @curve.points {
      point.size == old @kept
        and min(point.throughput, judged.baseline()) * 100
          < max(point.throughput, judged.baseline()) * (100 - @policy.drift)
    }
  }

  claim if result is some(:accepted(judged, _, true)) {
    @curve.points == [
      Point { size: judged.baseline_size, throughput: judged.baseline() },
      Point { size: judged.size, throughput: judged.during.throughput },
    ]
  }

  // No larger pool is tried straight after a crowded measurement. A verdict may still move to a
  // larger size, but only to one that has been measured.
  claim if @phase is :trying(size, _) and size > @kept { not @policy.finds_crowded(measured) }
  claim if @kept != old @kept {
    (old @phase is :returning(size, _, _) and @kept == size)
      or any point in old @curve.points { point.size == @kept }
  }

  // A smaller pool is only tried if it has a worker that no slow job holds.
  claim @size() >= @kept or @size() > slow_jobs

  // It goes on experimenting, unless there's no size that it may try.
  claim if @phase is :baseline { @kept != old @kept }
  claim if @phase is :holding(obstacle) {
    (@kept == @policy.min or @kept - 1 <= slow_jobs)
      and (obstacle is :slow_jobs) == (@kept > @policy.min)
      and (@kept == @policy.max
        or @cap == @kept
        or (@ban is some(ban) and ban.size == @kept + 1)
        or @policy.finds_crowded(measured))
  }

  @ban = @ban?.after_measurement()
  match @phase {
    :baseline | :holding(_) => @phase = @plan(measured, slow_jobs)
    :trying(size, opening) => @phase = :returning(size, opening, measured)
    :returning(size, opening, during) => {
      finished = Trial { baseline_size: @kept, size, opening, during, closing: measured }
      return @conclude(finished, slow_jobs)
    }
  }

  none
}

fn Ban.after_measurement(self) -> Ban? {
  if @measurements_left <= 1 { return none }
  Ban { ..self, measurements_left: @measurements_left - 1 }
}

// Gives up a trial of a larger pool that makes jobs fail, and returns its size, which is banned.
// `ended` has the jobs that have ended since the trial began.
pub fn Tuner.abandon_if_failing(edit self, ended: Tally) -> Workers? {
  claim @policy == old @policy and @cap == old @cap and @kept == old @kept
  claim if old @phase is :trying(size, opening)
      and size > old @kept
      and ended.failed >= 8
      and 5 * ended.failed * opening.ended.jobs
        > (5 * opening.ended.failed + opening.ended.jobs) * ended.jobs {
    result == size
      and @size() == @kept
      and @ban == Ban { size, measurements_left: 100 }
      and @curve.points == (old @curve).points.filter(point => point.size < size)
  } else {
    result is none and self == old self
  }

  // A new ban covers every size that an earlier one did.
  claim if old @ban is some(earlier) { @ban is some(ban) and ban.size <= earlier.size }

  :trying(size, opening) = @phase else return none
  if size < @kept or not is_failing(ended, opening.ended) { return none }
  @abandon(size)
  @curve.forget_from(size)
  @ban = Ban { size, measurements_left: ban_measurements }
  size
}

fn is_failing(tried: Tally, baseline: Tally) -> Bool {
  // Both shares are over the product of the two counts.
  rise = i128(tried.failed) * baseline.jobs - i128(baseline.failed) * tried.jobs
  tried.failed >= min_failures and rise * 100 > i128(tried.jobs) * baseline.jobs * max_failure_rise
}

// Gives up a trial that's overdue, or that slow jobs have stalled, and returns its size. Otherwise
// a few stuck jobs could fill a smaller pool, and hold up the queue for good.
pub fn Tuner.abandon_if_held_up(edit self, elapsed: Duration, slow_jobs: Size) -> Workers? {
  claim @policy == old @policy and @cap == old @cap and @kept == old @kept and @curve == old @curve
  claim @ban == old @ban

  // Only a trial that has had ten times its baseline is given up, or a smaller one that slow jobs
  // fill, and the earlier size comes back.
  claim if old @phase is :trying(size, opening)
      and (elapsed > opening.length * 10 or (size < old @kept and size <= slow_jobs)) {
    result == size and @size() == @kept
  } else {
    result is none and self == old self
  }

  :trying(size, opening) = @phase else return none
  is_overdue = elapsed > opening.length * patience
  if not is_overdue and not @is_stalled_by(slow_jobs) { return none }
  @abandon(size)
  size
}

// Gives up a trial of a larger pool, and returns its size. It's for when a start has been refused.
pub fn Tuner.abandon_if_larger(edit self) -> Workers? {
  claim @policy == old @policy and @cap == old @cap and @kept == old @kept and @curve == old @curve
  claim @ban == old @ban
  claim if (old self).size() > old @kept {
    result == (old self).size() and @size() == @kept
  } else {
    result is none and self == old self
  }

  size = @size()
  if size <= @kept { return none }
  @abandon(size)
  size
}

fn Tuner.abandon(edit self, tried: Workers) {
  @note_miss(tried)
  @phase = :baseline
}

fn Tuner.conclude(edit self, finished: Trial, slow_jobs: Size) -> Verdict {
  require @policy.allows(finished.size)
    and finished.size <= @ceiling()
    and finished.baseline_size == @kept
    and finished.size != @kept

  if finished.flaw(@policy.drift) is some(flaw) {
    @phase = @plan(finished.closing, slow_jobs)
    return :discarded(finished, flaw)
  }

  // What was observed under another load says nothing about this one.
  has_load_changed = @curve.at(@kept) is some(earlier)
    and not trial.agree(earlier, finished.baseline(), @policy.drift)
  if has_load_changed { @curve = Curve() }
  @curve.record_trial(
    Point { size: @kept, throughput: finished.baseline() },
    Point { size: finished.size, throughput: finished.during.throughput },
  )

  choice = @curve.choose(@policy.tolerance)
  if choice.kept.size == @kept {
    @note_miss(finished.size)
    @phase = @plan(finished.closing, slow_jobs)
  } else {
    @direction = if choice.kept.size > @kept { :larger } else { :smaller }
    @misses = 0
    @phase = :baseline
    @kept = choice.kept.size
  }

  :accepted(finished, choice, has_load_changed)
}

fn Tuner.note_miss(edit self, tried: Workers) {
  @direction = if tried > @kept { :smaller } else { :larger }
  @misses = (@misses + 1) % step_divisors.size
}

// Chooses what follows a baseline.
fn Tuner.plan(self, baseline: Measurement, slow_jobs: Size) -> Phase {
  claim if result is :trying(size, _) {
    (size - @kept).abs() <= max(1, @kept / 4)
      and (size < @kept or not @policy.finds_crowded(baseline))
  }

  // Once the processors are this crowded, more workers only gain what the machine's other work
  // loses.
  is_crowded = baseline.waits is some(waits) and waits.queueing > @policy.max_queueing
  can_grow = @kept < @ceiling() and not is_crowded
  floor = max(@policy.min, slow_jobs + 1)
  can_shrink = @kept > floor
  direction = @direction else suggested_by(baseline.waits)
  step = max(1, @kept / step_divisors[@misses])
  if can_grow and (direction is :larger or not can_shrink) {
    :trying(min(@kept + step, @ceiling()), baseline)
  } else if can_shrink {
    :trying(max(@kept - step, floor), baseline)
  } else if @kept > @policy.min {
    :holding(:slow_jobs)
  } else {
    :holding(if @kept < @ceiling() { :queueing } else { :bounds })
  }
}

// Jobs that wait on storage leave the processors free for more jobs, and jobs that queue don't.
fn suggested_by(waits: Waits?) -> Direction {
  if waits is some(seen) and seen.queueing >= max(notable_queueing, seen.storage) {
    :smaller
  } else {
    :larger
  }
}

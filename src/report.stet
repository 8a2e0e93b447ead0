// Words the measurements and decisions for the log.
import system
import ./meter { Measurement, Throughput }
import ./pool { Workers }
import ./states { State }
import ./trial { Flaw, Trial }
import ./tuner { Tuner, Verdict }

pub fn log(line: LogLine) { Log.line("{Moment.from_ms(Clock.now().ms())} {line}") }

pub fn measurement(size: Workers, measured: Measurement) -> LogLine {
  readings: LogLine = match measured.waits {
    some(waits) => "queueing {waits.queueing}%, storage {waits.storage}%"
    none => "no scheduler readings"
  }

  jobs = measured.ended.jobs
  "measured: {workers(size)}, {rate(measured.throughput)} over {jobs} jobs, {readings}"
}

// What the tuner has decided to measure next.
pub fn plan(state: Tuner) -> LogLine {
  kept = workers(state.kept)
  match state.phase {
    :baseline => "baseline: {kept}"
    :holding(:bounds) => "hold: {kept}, as the bounds allow no other size"
    :holding(:queueing) => "hold: {kept}, as the processors are too crowded to try more"
    :holding(:slow_jobs) => "hold: {kept}, as slow jobs would fill a smaller pool"
    :trying(size, _) => "try: {workers(size)} in place of {state.kept}"
    :returning(_, _, _) => "return: {kept}, to see whether the load has changed"
  }
}

pub fn cap(size: Workers) -> LogLine { "cap: {workers(size)}" }

pub fn verdict(decided: Verdict) -> LogLine {
  match decided {
    :discarded(judged, flaw) => "discard: the trial of {workers(judged.size)}, as {explain(flaw)}"
    :accepted(judged, choice, has_load_changed) => {
      (from, to) = (judged.baseline_size, choice.kept.size)
      verb: LogLine = if to > from { "grow" } else if to < from { "shrink" } else { "keep" }
      var line: LogLine = "{verb}: {workers(to)} at {rate(choice.kept.throughput)}"
      line.add(", the fewest near the best ({choice.best.size} at {rate(choice.best.throughput)})")
      line.add(bottleneck(judged))
      if has_load_changed {
        line.add("; the load has changed, so older results were dropped")
      }

      line
    }
  }
}

// How many of the list's items the journal has in each state.
pub fn journal_totals(listed: [State]) -> LogLine {
  order: [State] = [:succeeded, :failed, :unfinished, :waiting]
  counts = order.map(state => "{listed.count(other => other == state)} {state.name}")
  system.unquoted_line("journal: {counts.join(", ")}")
}

table explain(flaw: Flaw) -> LogLine {
  :no_bytes         => "a baseline completed no bytes"
  :throughput_moved => "the baselines disagree on throughput"
  :queueing_moved   => "the baselines disagree on processor queueing"
  :storage_moved    => "the baselines disagree on storage waits"
}

fn bottleneck(judged: Trial) -> LogLine {
  match judged.bottleneck() {
    some(:processors) => "; the extra workers queued for processors"
    some(:storage) => "; the extra workers waited on storage"
    none => ""
  }
}

fn workers(count: Workers) -> LogLine { system.unquoted_line(count.with_noun("worker", "workers")) }

fn rate(throughput: Throughput) -> LogLine {
  var amount = F64(throughput) / 3600.0, unit: Str = "B/s"
  for larger in ["kB/s", "MB/s", "GB/s", "TB/s"] {
    if amount < 1000.0 { break }
    amount /= 1000.0
    unit = larger
  }

  system.unquoted_line("{amount.to_fixed(2)} {unit}")
}

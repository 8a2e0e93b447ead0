// The throughput that has been observed at each pool size, and which size to keep.
import ./meter { Throughput }
import ./pool { Workers }
import ./trial { Percent }

pub data Point { size: Workers, throughput: Throughput }

pub type Curve { pub readonly points: List<Point> = [] }
  // A size has one throughput on record.
  claim every point in @points {
    every other in @points { other.size != point.size or other == point }
  }

pub data Choice { kept: Point, best: Point }

pub fn Curve.new() -> Curve { Curve {} }

pub fn Curve.at(self, size: Workers) -> Throughput? {
  @points.first_where(point => point.size == size)?.throughput
}

// Scales the older results to a trial's baseline, and then averages the trial in.
pub fn Curve.record_trial(edit self, baseline: Point, tried: Point) {
  require baseline.size != tried.size
  claim @points.has((old self).scaled_to(baseline).averaged(baseline.size, baseline.throughput))
  claim @points.has((old self).scaled_to(baseline).averaged(tried.size, tried.throughput))
  claim every point in (old self).scaled_to(baseline).points {
    point.size == baseline.size or point.size == tried.size or @points.has(point)
  }

  claim every point in @points {
    point.size == baseline.size
      or point.size == tried.size
      or any was in old @points { was.size == point.size }
  }

  claim @flatters_nothing_in(old self, baseline, tried.size)

  self = @scaled_to(baseline)
  spec scaled = self
  prove @flatters_nothing_in(old self, baseline, tried.size)

  // The baseline's own record is now no higher than the baseline, and averaging keeps it so.
  prove every point in @points {
    point.size != baseline.size or point.throughput <= baseline.throughput
  }

  @record(baseline.size, baseline.throughput)
  prove every point in @points {
    point.size != baseline.size or point.throughput <= baseline.throughput
  }

  prove every was in old @points {
    every point in @points {
      if point.throughput <= baseline.throughput {
        point.throughput * was.throughput <= was.throughput * baseline.throughput
      }
    }
  }

  prove @flatters_nothing_in(old self, baseline, tried.size)
  spec averaged = scaled.averaged(baseline.size, baseline.throughput)
  @record(tried.size, tried.throughput)
  prove @points.has(averaged)
}

// Apart from the size that was tried, no result looks better beside this baseline than it did
// beside the older one.
pub spec fn Curve.flatters_nothing_in(self, older: Curve, baseline: Point, tried: Int) -> Bool {
  every earlier in older.points {
    every was in older.points {
      every point in @points {
        if earlier.size == baseline.size and point.size == was.size and point.size != tried {
          point.throughput * earlier.throughput <= was.throughput * baseline.throughput
        }
      }
    }
  }
}

// Whatever has changed the throughput at the baseline's size is taken to have hit every size alike.
pub fn Curve.scaled_to(self, baseline: Point) -> Curve {
  claim result == self or any point in @points { point.size == baseline.size }
  claim every earlier in @points {
    every was in @points {
      earlier.size != baseline.size
        or result.points.has(was.scaled(earlier.throughput, baseline.throughput))
    }
  }

  claim every earlier in @points {
    every point in result.points {
      earlier.size != baseline.size or any was in @points {
        point.size == was.size
          and point.throughput * earlier.throughput <= was.throughput * baseline.throughput
      }
    }
  }

  from = @at(baseline.size) else return self
  Curve { points: @points.map(point => point.scaled(from, baseline.throughput)) }
}

// This is far beyond any measurement, and leaves room to take a percentage.
const max_scaled: i128 = i128.max_value() / 100

// A result is left as it is if `from` is 0, or if it would overflow. Either takes a tolerance of
// 100, with which the results decide nothing.
fn Point.scaled(self, from: Throughput, to: Throughput) -> Point {
  claim result.size == @size and result.throughput * from <= @throughput * to
  claim if from > 0 and @throughput * to <= max_scaled * from {
    @throughput * to < (result.throughput + 1) * from
  }

  if from == 0 { return self }
  if to > from and @throughput > (max_scaled.mul_div(from, to, :floor) else never) { return self }
  throughput = @throughput.mul_div(to, from, :floor) else panic("it's known to fit")
  Point { size: @size, throughput }
}

pub fn Curve.record(edit self, size: Workers, throughput: Throughput) {
  claim @points
    == (old @points).filter(point => point.size != size) + [(old self).averaged(size, throughput)]
  claim every point in @points { point.size == size or (old @points).has(point) }
  claim every point in old @points { point.size == size or @points.has(point) }
  claim @points.has((old self).averaged(size, throughput))

  updated = @averaged(size, throughput)
  @points.retain(point => point.size != size)
  @points.push(updated)
}

// Forgets the results for this size and every larger one.
pub fn Curve.forget_from(edit self, size: Workers) { @points.retain(point => point.size < size) }

// A new observation counts for half. Taken alone, lucky ones would walk the pool up a plateau.
pub fn Curve.averaged(self, size: Workers, latest: Throughput) -> Point {
  claim result.size == size
  claim result.throughput == latest or any point in @points { point.size == size }
  claim every point in @points {
    if point.size == size { 0 <= point.throughput + latest - 2 * result.throughput <= 1 }
  }

  Point {
    size,
    throughput: if @at(size) is some(earlier) { (earlier + latest) / 2 } else { latest },
  }
}

// Each size is compared with the best, and not with its neighbor. Otherwise the pool could slide a
// long way down, by steps that each lose only a little.
pub fn Curve.choose(self, tolerance: Percent) -> Choice {
  require not @points.is_empty()
  claim @is_smallest_near_best(result.kept, tolerance)
  claim @points.has(result.best) and @is_near_best(result.best, 0)

  best = @points.max_by(point => point.throughput) else panic("there's a point")
  near = @points.filter(
    point => (best.throughput - point.throughput) * 100 <= best.throughput * tolerance
  )
  kept = near.min_by(point => point.size) else panic("the best is near itself")
  Choice { kept, best }
}

pub spec fn Curve.is_smallest_near_best(self, kept: Point, tolerance: Int) -> Bool {
  @points.has(kept) and @is_near_best(kept, tolerance) and every point in @points {
    point.size >= kept.size or not @is_near_best(point, tolerance)
  }
}

spec fn Curve.is_near_best(self, point: Point, tolerance: Int) -> Bool {
  every other in @points {
    point.throughput * 100 >= other.throughput * (100 - tolerance)
  }
}

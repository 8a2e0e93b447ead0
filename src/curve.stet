// The throughput that has been observed at each pool size, and which size to keep.
import ./meter { Throughput }
import ./pool { Workers }
import ./trial { Percent }

pub data Point { size: Workers, throughput: Throughput }

pub type Curve { pub readonly points: List<Point> = [] }
  // A size has one throughput on record.
  claim every point in @points {
    every other in @points { other.size != point.size or other == point }
  }

pub data Choice { kept: Point, best: Point }

pub fn Curve.new() -> Curve { Curve {} }

pub fn Curve.at(self, size: Workers) -> Throughput? {
  @points.first_where(point => point.size == size)?.throughput
}

pub fn Curve.record(edit self, size: Workers, throughput: Throughput) {
  claim @points
    == (old @points).filter(point => point.size != size) + [(old self).averaged(size, throughput)]
  claim every point in @points { point.size == size or (old @points).has(point) }
  claim every point in old @points { point.size == size or @points.has(point) }
  claim @points.has((old self).averaged(size, throughput))

  updated = @averaged(size, throughput)
  @points.retain(point => point.size != size)
  @points.push(updated)
}

// A new observation counts for half. Taken alone, lucky ones would walk the pool up a plateau.
pub fn Curve.averaged(self, size: Workers, latest: Throughput) -> Point {
  claim result.size == size
  claim result.throughput == latest or any point in @points { point.size == size }
  claim every point in @points {
    if point.size == size { 0 <= point.throughput + latest - 2 * result.throughput <= 1 }
  }

  Point {
    size,
    throughput: if @at(size) is some(earlier) { (earlier + latest) / 2 } else { latest },
  }
}

// Each size is compared with the best, and not with its neighbor. Otherwise the pool could slide a
// long way down, by steps that each lose only a little.
pub fn Curve.choose(self, tolerance: Percent) -> Choice {
  require not @points.is_empty()
  claim @is_smallest_near_best(result.kept, tolerance)
  claim @points.has(result.best) and @is_near_best(result.best, 0)

  best = @points.max_by(point => point.throughput) else panic("there's a point")
  near = @points.filter(
    point => (best.throughput - point.throughput) * 100 <= best.throughput * tolerance
  )
  kept = near.min_by(point => point.size) else panic("the best is near itself")
  Choice { kept, best }
}

pub spec fn Curve.is_smallest_near_best(self, kept: Point, tolerance: Int) -> Bool {
  @points.has(kept) and @is_near_best(kept, tolerance) and every point in @points {
    point.size >= kept.size or not @is_near_best(point, tolerance)
  }
}

spec fn Curve.is_near_best(self, point: Point, tolerance: Int) -> Bool {
  every other in @points {
    point.throughput * 100 >= other.throughput * (100 - tolerance)
  }
}

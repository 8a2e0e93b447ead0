fn kept_of(observations: [(Workers, Throughput)], tolerance: Percent = 5) -> Workers {
  var curve = Curve()
  for (size, throughput) in observations { curve.record(size, throughput) }
  curve.choose(tolerance).kept.size
}

test "the smallest size within the tolerance is kept" {
  expect kept_of([(8, 1000), (3, 949), (4, 950), (6, 990)]) == 4
  expect kept_of([(8, 1000), (6, 1000), (4, 999)], 0) == 6
  expect kept_of([(8, 1000), (1, 0)], 100) == 1
}

test "small losses don't add up" {
  expect kept_of([(8, 1000), (7, 970), (6, 940), (5, 910)]) == 7
}

test "the observations at a size are averaged, so a lucky one fades" {
  expect kept_of([(4, 1000), (5, 1000), (5, 1100)]) == 4
  expect kept_of([(4, 1000), (5, 1200), (5, 1000)]) == 5
  expect kept_of([(4, 1000), (5, 1200), (5, 1000), (5, 1000)]) == 4
}

test "the largest results are scaled exactly, and one that can't be scaled is left as it is" {
  largest = i128(Int.max_value()) * 3_600_000_000
  cases: List<(Throughput, Throughput, Throughput)> = [
    (largest, largest - 1, largest - 1),
    (0, 7, largest),
    (1, 1_000_000_000, largest),
    (1, largest, largest),
  ]
  for (from, to, expected) in cases {
    var curve = Curve()
    curve.record_trial(Point { size: 5, throughput: largest }, Point { size: 4, throughput: from })
    curve.record_trial(Point { size: 4, throughput: to }, Point { size: 3, throughput: 1 })
    expect curve.at(5) == expected and curve.choose(100).kept.size == 3
  }
}

fn kept_of(observations: [(Workers, Throughput)], tolerance: Percent = 5) -> Workers {
  var curve = Curve()
  for (size, throughput) in observations { curve.record(size, throughput) }
  curve.choose(tolerance).kept.size
}

test "the smallest size within the tolerance is kept" {
  expect kept_of([(8, 1000), (3, 949), (4, 950), (6, 990)]) == 4
  expect kept_of([(8, 1000), (6, 1000), (4, 999)], 0) == 6
  expect kept_of([(8, 1000), (1, 0)], 100) == 1
}

test "small losses don't add up" {
  expect kept_of([(8, 1000), (7, 970), (6, 940), (5, 910)]) == 7
}

test "the observations at a size are averaged, so a lucky one fades" {
  expect kept_of([(4, 1000), (5, 1000), (5, 1100)]) == 4
  expect kept_of([(4, 1000), (5, 1200), (5, 1000)]) == 5
  expect kept_of([(4, 1000), (5, 1200), (5, 1000), (5, 1000)]) == 4
}

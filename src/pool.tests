test "a pool shrinks by not replacing the jobs that finish" {
  var pool = Pool(3, 5)
  expect pool.admit(3) == 0 and pool.admit(3) == 1 and pool.admit(3) == 2
  expect pool.admit(3) is none
  pool.finish()
  expect pool.admit(2) is none
  pool.finish()
  expect pool.admit(2) == 3 and pool.admit(3) == 4
  pool.finish()
  expect pool.admit(3) is none and not pool.has_waiting()
}

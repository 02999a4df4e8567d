// Whether this is the speed, rounded up.
fn Trail.has_speed(self, speed: Size) -> Bool {
  @is_faster_than(speed - 1) and not @is_faster_than(speed)
}

test "a steady speed reads the same at any rate of events" {
  interval = each(1, 4, 10, 50)
  var trail = Trail(Point(0, 0))
  for ms in interval..=500 by interval { trail.move_to(Point(3 * ms, 4 * ms), ms * 1ms) }
  expect trail.has_speed(5000)
}

test "a tremor is slow, and scrubbing is fast" {
  (reach, speed) = each((2, 20), (30, 300))
  var trail = Trail(Point(0, 0))
  for ms in 1..=500 { trail.move_to(Point(ms % 2 * reach, 0), ms * 1ms) }
  expect trail.has_speed(speed)
}

test "a jump is fast, however long the rest before it" {
  var trail = Trail(Point(0, 0))
  trail.move_to(Point(40, 0), each(0s, 1h))
  expect trail.has_speed(400)
}

test "moves at one instant add up, and take no more memory" {
  var trail = Trail(Point(0, 0))
  for x in 1..=1000 { trail.move_to(Point(x, 0), 1s) }
  expect trail.has_speed(10_000) and trail.footprints.size == 1
}

test "the pointer heads away from what it has passed" {
  var trail = Trail(Point(0, 0))
  expect not trail.is_heading_away_from(Point(5, 5))
  trail.move_to(Point(10, 0), 10ms)
  expect trail.is_heading_away_from(Point(9, 30))
  expect not trail.is_heading_away_from(Point(each(10, 11), 30))
}

test "the longest jump doesn't overflow" {
  corner = Point(-1_000_000_000, -1_000_000_000)
  var trail = Trail(corner)
  trail.move_to(Point(1_000_000_000, 1_000_000_000), 0s)
  expect trail.has_speed(28_284_271_248) and trail.is_heading_away_from(corner)
}

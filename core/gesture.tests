import ./layout { zone_at }
import ./notation { on_page }
import ./sample_layouts { phone }

// Its center is at (150, 50), and runs from x = 120 to 180.
const second = on_page(0, 1).slot

fn start() -> Gesture { Gesture(Point(50, 50), 0s, Timing {}) }

fn Gesture.go(edit self, x: Int, time: Duration) -> Slot? {
  @wait_until(time)
  @move_to(Point(x, 50), zone_at(phone, Point(x, 50), 0), phone)
}

test "a pause takes the whole delay, and then survives a wobble but not leaving the center" {
  var gesture = start()
  _ = gesture.go(150, 100ms)
  gesture.wait_until(599ms)
  expect gesture.paused_center() is none
  gesture.wait_until(600ms)
  expect gesture.paused_center() == second
  _ = gesture.go(175, 610ms)
  expect gesture.paused_center() == second
  _ = gesture.go(each(181, 250), 620ms)
  expect gesture.paused_center() is none
}

test "trembling in a center is a pause, and scrubbing there isn't" {
  (reach, is_pause) = each((5, true), (6, false))
  var gesture = start()
  for step in 1..200 { _ = gesture.go(150 + step % 2 * reach, step * 10ms) }
  expect (gesture.paused_center() == second) == is_pause
}

test "a fast move restarts the wait, even if another at the same instant takes it back" {
  var gesture = start()
  _ = gesture.go(150, 0s)
  _ = gesture.go(160, 400ms)
  _ = gesture.go(150, 400ms)
  gesture.wait_until(899ms)
  expect gesture.paused_center() is none
  gesture.wait_until(900ms)
  expect gesture.paused_center() == second
}

test "a slot is exited on the way out of it, and not on the way in" {
  var gesture = start()
  expect gesture.go(105, 10ms) != second
  expect gesture.go(115, 20ms) is none
  expect gesture.go(175, 30ms) is none
  expect gesture.go(each(185, 250), 40ms) == second
}

test "the wait on a rim starts when the pointer stops creeping inward" {
  var gesture = start()
  for step in 0..=15 {
    gesture.wait_until(step * 100ms)
    expect gesture.paused_slot() is none
    _ = gesture.go(100 + step, step * 100ms)
  }

  gesture.wait_until(1699ms)
  expect gesture.paused_slot() is none
  gesture.wait_until(1700ms)
  expect gesture.paused_slot() == second and gesture.paused_center() is none
}

test "a finger that trembles on a rim, and comes no closer, is pausing there" {
  var gesture = start()
  for step in 0..=31 { _ = gesture.go(110 - step % 2, step * 10ms) }
  expect gesture.paused_slot() == second
}

test "how close the pointer came on one rim doesn't count on the next" {
  var gesture = start()
  _ = gesture.go(81, 0s)
  _ = gesture.go(100, 100ms)
  _ = gesture.go(101, 250ms)
  gesture.wait_until(449ms)
  expect gesture.paused_slot() is none
  gesture.wait_until(450ms)
  expect gesture.paused_slot() == second
}

test "turns come due steadily at an edge, even if the pointer moves there" {
  (x, direction) = each((-50, -1), (300, 1))
  var gesture = start()
  _ = gesture.go(x, 0s)
  _ = gesture.go(x + 40, 599ms)
  expect gesture.take_turns() == 0
  gesture.wait_until(1300ms)
  expect gesture.take_turns() == 2 * direction
  gesture.wait_until(1800ms)
  expect gesture.take_turns() == direction
}

test "an event from the past can't lengthen a pause" {
  var gesture = start()
  gesture.wait_until(10s)
  _ = gesture.go(150, 1s)
  gesture.wait_until(10.1s)
  expect gesture.paused_center() is none
}

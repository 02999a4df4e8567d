// Where a drop at an edge lands.
import random
import springboard { Point }
import ../core/notation { arranged, on_page }
import ../core/sample_layouts { dock_center, launcher, phone, rim }
import ./chance { any_board, any_timing, is_within_a_tremor, next_delay, next_point, to_grab }
import ./finger { holding }
import ./model { items_in, without }
import ./model_pointer { Spot, nearest_slot, spot_at }

test "a drop left of the first icon goes first, however far out it is and however long it waits" {
  point = Point(each(5, -200), 50)
  var board = holding(launcher, "a b c d e f g h / z", Point(45, 690)).board
  board.move_to(point, 100ms)
  expect board.drop(point, each(200ms, 1s))?.arrangement == arranged("z a b c d e f g h")
}

test "a drop at an edge takes the nearest slot until the page turns, and then goes last" {
  (time, after) =
    each((699ms, "b c d a e f g h | p q r s t"), (700ms, "b c d e f g h | p q r s t a"))
  var board = holding(launcher, "a b c d e f g h | p q r s t", Point(45, 50)).board
  board.move_to(Point(355, 50), 100ms)
  expect board.drop(Point(355, 50), time)?.arrangement == arranged(after)
}

test "a drop at an edge goes by the pointer's row and not the gap's, and spills a full page" {
  (point, after) = each((Point(-5, 150), "a b c x d e | f"), (Point(305, 100), "a b c d e x | f"))
  var finger = holding(phone, "a b c d e f / x", dock_center(0))
  finger.jump(rim(1))
  finger.wait(1s)
  finger.jump(point)
  expect finger.drop().arrangement == arranged(after)
}

test "a turn counts for as long as the pointer stays at that edge, and no longer" {
  (by_way_of, after) =
    each((Point(500, 350), "b | p q r s t a"), (Point(340, 50), "b | p q r a s t"))
  var board = holding(launcher, "a b | p q r s t", Point(45, 50)).board
  board.move_to(Point(355, 50), 100ms)
  board.move_to(by_way_of, 700ms)
  expect board.drop(Point(355, 50), 710ms)?.arrangement == arranged(after)
}

test "any drop at an edge that hasn't changed the page takes the nearest slot" (seed: u32) {
  var rng = random.new(seed)
  timing = any_timing(edit rng)
  var board = any_board(edit rng, timing)
  var point = to_grab(edit rng, board.scene(), board.layout), now = 0s
  if not board.grab(point, now) { return }
  others = without(board.arrangement, board.scene().held?.item else panic("nothing is held"))
  (start, origin) = (point, board.place_at(point))
  var spot = Spot.nothing, page_on_arrival: Size = 0, has_set_off = false
  for _ in 0..40 {
    from = point
    now += next_delay(edit rng, timing)
    point = next_point(edit rng, from, board.layout, timing)
    board.move_to(point, now)
    if not is_within_a_tremor(point, start, board.layout) { has_set_off = true }
    reached = spot_at(board.layout, board.page(), false, point)
    if point != from and reached != spot {
      spot = reached
      page_on_arrival = board.page()
    }

    if spot is not :edge(_) or board.page() != page_on_arrival { continue }
    nearest = nearest_slot(board.layout, board.page(), point)
    var twin = copy board
    dropped = twin.drop(point, now)
    place = on_page(twin.page(), min(nearest.index, items_in(others, nearest.area).size))
    expect dropped?.place == if has_set_off { some(place) } else { origin }
  }
}

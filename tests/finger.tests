// Drives a board as a finger would. A test that gives each event an exact time takes the finger's
// `board`, and calls that directly.
import springboard { Board, Drop, Layout, Point, Timing }
import ../core/notation { arranged, on_page }

pub data Finger { board: Board, point: Point = Point(0, 0), now: Duration = 0s }

pub fn Finger.new(layout: Layout, text: Str, timing: Timing = Timing {}) -> Finger {
  Finger { board: Board(layout, arranged(text), timing) }
}

// Picks up the item at a point, at time 0.
pub fn holding(layout: Layout, text: Str, point: Point, timing: Timing = Timing {}) -> Finger {
  var finger = Finger(layout, text, timing)
  finger.grab(point)
  finger
}

// Opens the folder at an index on the first page, and picks up its first icon, at time 0.
pub fn holding_from_folder(layout: Layout, text: Str, index: Size = 0) -> Finger {
  var finger = Finger(layout, text)
  expect finger.board.open_folder(on_page(0, index).slot)
  finger.grab(layout.folder.slot_center(0))
  finger
}

pub fn Finger.grab(edit self, point: Point) {
  @point = point
  expect @board.grab(point, @now)
}

// Gets there in one event.
pub fn Finger.jump(edit self, point: Point) {
  @point = point
  @now += 10ms
  @board.move_to(point, @now)
}

// Gets there in a straight line, with an event every 10 ms.
pub fn Finger.slide(edit self, to: Point, duration: Duration = 200ms) {
  from = @point
  steps = duration / 10ms
  for step in 1..=steps {
    @jump(Point(from.x + (to.x - from.x) * step / steps, from.y + (to.y - from.y) * step / steps))
  }
}

pub fn Finger.wait(edit self, duration: Duration) {
  @now += duration
  @board.tick(@now)
}

pub fn Finger.drop(edit self) -> Drop { @board.drop(@point, @now) else panic("nothing is held") }

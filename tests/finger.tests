// Drives a board as a finger would, in the layout of core/notation.tests.
import springboard { Board, Drop, Layout, Point }
import ../core/notation { arranged, on_page }
import ../core/sample_layouts { folder_center, launcher, phone, strip }

pub data Finger { board: Board, point: Point = Point(0, 0), now: Duration = 0s }

pub fn Finger.new(text: Str) -> Finger { Finger { board: Board(phone, arranged(text)) } }

pub fn holding(text: Str, point: Point) -> Finger {
  var finger = Finger(text)
  finger.grab(point)
  finger
}

// Opens the folder in the first slot, and picks up its first icon.
pub fn holding_from_folder(text: Str) -> Finger {
  var finger = Finger(text)
  expect finger.board.open_folder(on_page(0, 0).slot)
  finger.grab(folder_center(0))
  finger
}

pub fn Finger.grab(edit self, point: Point) {
  @point = point
  expect @board.grab(point, @now)
}

// Gets there in one event.
pub fn Finger.jump(edit self, point: Point) {
  @point = point
  @now += 10ms
  @board.move_to(point, @now)
}

// Gets there in a straight line, with an event every 10 ms.
pub fn Finger.slide(edit self, to: Point, duration: Duration = 200ms) {
  from = @point
  steps = duration / 10ms
  for step in 1..=steps {
    @jump(Point(from.x + (to.x - from.x) * step / steps, from.y + (to.y - from.y) * step / steps))
  }
}

pub fn Finger.wait(edit self, duration: Duration) {
  @now += duration
  @board.tick(@now)
}

pub fn Finger.drop(edit self) -> Drop { @board.drop(@point, @now) else panic("nothing is held") }

// The grab is at time 0.
pub fn grabbed(text: Str, point: Point, layout: Layout = launcher) -> Board {
  var board = Board(layout, arranged(text))
  expect board.grab(point, 0s)
  board
}

pub fn board_of(text: Str) -> Board { Board(strip, arranged(text)) }

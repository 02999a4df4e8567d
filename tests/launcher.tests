// Drives a board in the layout of README.md's example, or in a smaller one, with the default
// settings.
import springboard { Board, Grid, Layout, Point }
import ../core/notation { arranged }

pub const launcher = Layout {
  page: Grid { columns: 4, rows: 6, slot_width: 90, slot_height: 100 },
  dock: Grid { top: 640, columns: 4, slot_width: 90, slot_height: 100 },
  folder: Grid { left: 45, top: 150, columns: 3, rows: 3, slot_width: 90, slot_height: 100 },
}

// The grab is at time 0.
pub fn grabbed(text: Str, point: Point, layout: Layout = launcher) -> Board {
  var board = Board(layout, arranged(text))
  expect board.grab(point, 0s)
  board
}

// A page is one row of four slots, the dock has two, and a folder has three.
pub const strip = Layout {
  page: Grid { columns: 4, slot_width: 90, slot_height: 100 },
  dock: Grid { top: 640, columns: 2, slot_width: 90, slot_height: 100 },
  folder: Grid { left: 45, top: 150, columns: 3, slot_width: 90, slot_height: 100 },
}

pub fn board_of(text: Str) -> Board { Board(strip, arranged(text)) }

pub fn has_gap_at(board: Board, index: Size) -> Bool {
  board.scene().held?.gap == board.layout.page.slot_rect(index)
}

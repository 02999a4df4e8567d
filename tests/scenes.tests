import springboard { Board, Folder, FolderPreview, Held, Point, Tile }
import ../core/notation { arranged, in_dock, on_page }
import ../core/sample_layouts {
  center, dock_center, folder_center, nowhere, phone, right_edge, rim, tile_at,
}
import ./checks { drawn }
import ./finger { Finger, holding, holding_from_folder }

fn filled_slots(finger: Finger) -> List<Int> {
  finger.board.scene().tiles.map(tile => Int(tile.place.slot.index))
}

test "tiles run along each row, and the dock stays as pages change" {
  var board = Board(phone, arranged("a | b c d e / f"))
  expect board.show_page(1)
  scene = board.scene()
  expect scene.page == 1 and scene.page_count == 2 and scene.held is none
  expect scene.tiles.map(tile => tile.rect) == [
    tile_at(phone, 0, 0),
    tile_at(phone, 100, 0),
    tile_at(phone, 200, 0),
    tile_at(phone, 0, 100),
  ]
  expect scene.dock == [Tile { item: :icon("f"), place: in_dock(0), rect: tile_at(phone, 0, 300) }]
  expect board.page_tiles(2).is_empty()
}

test "the held icon follows the pointer without jumping, and leaves a gap" {
  var finger = holding(phone, "x a", Point(20, 90))
  finger.jump(Point(25, 250))
  expect finger.board.scene().held
    == Held { item: :icon("x"), rect: tile_at(phone, 5, 160), gap: tile_at(phone, 0, 0) }
  expect filled_slots(finger) == [1]
}

test "a movement pushes each icon aside once it has passed that icon's center" {
  var finger = holding(phone, "x a b", center(0))
  finger.slide(center(1))
  expect filled_slots(finger) == [1, 2]
  finger.slide(each(Point(190, 50), center(2)), each(10ms, 200ms))
  expect filled_slots(finger) == [0, 2] and finger.board.scene().folder_preview is none
}

test "a pause on a rim pushes the icon aside after the delay" {
  var finger = holding(phone, "x a b", center(0))
  finger.slide(Point(110, 50))
  finger.wait(199ms)
  expect filled_slots(finger) == [1, 2]
  finger.wait(1ms)
  expect filled_slots(finger) == [0, 2]
}

test "a folder preview appears over the icon without moving anything, and goes when the drag does" {
  var finger = holding(phone, "x a b", center(0))
  finger.slide(center(1))
  finger.wait(500ms)
  expect finger.board.scene().folder_preview
    == FolderPreview { folder: Folder { icons: ["a", "x"] }, rect: tile_at(phone, 100, 0) }
  expect filled_slots(finger) == [1, 2]
  finger.slide(center(4))
  expect finger.board.scene().folder_preview is none
}

test "spilled icons are drawn on later pages until the drag moves on" {
  var finger = holding(phone, "a b c d e f | g h i j k l / x", dock_center(0))
  finger.jump(rim(0))
  finger.wait(1s)
  expect drawn(finger.board) == arranged("a b c d e | f g h i j k | l")
  finger.jump(each(nowhere, dock_center(1), right_edge))
  finger.wait(600ms)
  expect drawn(finger.board) == arranged("a b c d e f | g h i j k l")
}

test "the spare page is counted while it's showing, and has no gap until the pointer pauses on it" {
  var finger = holding(phone, "x a", center(0))
  finger.jump(right_edge)
  finger.wait(600ms)
  expect finger.board.scene().page_count == 2 and finger.board.scene().held?.gap is none
  finger.slide(center(4))
  expect finger.board.scene().held?.gap is none
  finger.wait(200ms)
  expect finger.board.scene().held?.gap == tile_at(phone, 0, 0)
}

test "a folder is drawn dissolved as soon as its other icon is out" {
  var finger = holding_from_folder(phone, "Work:x+a b")
  finger.slide(folder_center(1))
  scene = finger.board.scene()
  expect scene.open_folder?.name == "Work" and scene.held?.gap == tile_at(phone, 150, 0)
  expect scene.open_folder is some(open)
    and open.tiles
      == [Tile { item: :icon("a"), place: on_page(0, 0, 0), rect: tile_at(phone, 50, 0) }]
  finger.slide(nowhere)
  expect finger.board.scene().open_folder is none and drawn(finger.board) == arranged("a b")
}

import springboard { Board, Point }
import ../core/notation { arranged, in_dock, on_page }
import ../core/sample_layouts { center, dock_center, folder_center, nowhere, phone, right_edge }
import ./finger { Finger, holding_from_folder }

test "only a folder opens, and it then hides what's behind it" {
  var board = Board(phone, arranged("a | b c+d / e"))
  expect not board.open_folder(each(on_page(0, 0), on_page(5, 0), in_dock(1)).slot)
  expect board.open_folder(on_page(1, 1).slot) and board.page() == 1
  expect board.place_at(folder_center(1)) == on_page(1, 1, 1)
  expect board.place_at(each(folder_center(2), dock_center(0))) is none
  expect board.close_folder()
  expect not board.close_folder()
  expect board.place_at(dock_center(0)) == in_dock(0)
}

test "a drag inside a folder reorders it, however long it pauses, and leaves it open" {
  var finger = holding_from_folder(phone, "Work:x+a b c")
  finger.slide(each(folder_center(1), folder_center(3), center(1)))
  finger.wait(1h)
  expect not finger.board.close_folder()
  expect finger.drop().arrangement == arranged("Work:a+x b c")
  expect finger.board.close_folder()
}

test "dragging out closes the folder, and dissolves it if one icon remains" {
  (before, after) = each(("Work:x+a b", "a b x"), ("Work:x+a+c b", "Work:a+c b x"))
  var finger = holding_from_folder(phone, before)
  finger.slide(nowhere)
  finger.jump(each(center(4), right_edge))
  expect finger.drop().arrangement == arranged(after)
  expect not finger.board.close_folder()
}

test "an icon that leaves a folder and lands nowhere goes back to its old position" {
  var finger = holding_from_folder(phone, "Work:x+a b")
  finger.slide(folder_center(1))
  finger.slide(nowhere)
  expect finger.drop().arrangement == arranged("Work:x+a b")
}

test "an icon that a full dock refuses goes back to its old position in a folder there" {
  var finger = Finger(phone, "/ x+a b")
  expect finger.board.open_folder(in_dock(0).slot)
  finger.grab(folder_center(0))
  finger.jump(folder_center(1))
  finger.jump(dock_center(1))
  dropped = finger.drop()
  expect dropped.outcome == :returned and dropped.arrangement == arranged("/ x+a b")
}

test "one drag can dissolve a folder and make another" {
  var finger = holding_from_folder(phone, "Work:x+a b c")
  finger.slide(center(2))
  finger.wait(500ms)
  expect finger.drop().arrangement == arranged("a b c+x")
}

test "a pause over the icon's own folder puts it back" {
  var finger = holding_from_folder(phone, "Work:x+a b")
  finger.slide(nowhere)
  finger.slide(center(3))
  finger.slide(center(0))
  finger.wait(500ms)
  dropped = finger.drop()
  expect dropped.outcome == :returned and dropped.arrangement == arranged("Work:x+a b")
}

test "a pause in an open folder isn't a pause over the icon behind it" {
  var finger = holding_from_folder(phone, "x+a b c")
  finger.slide(Point(249, 50))
  finger.wait(1s)
  finger.jump(Point(251, 50))
  expect finger.drop().arrangement == arranged("a b x c")
}

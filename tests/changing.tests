// Adding, removing and renaming between drags.
import springboard { Board, Point }
import ../core/notation { arranged, in_dock, listed, on_page }
import ../core/sample_layouts { strip }

test "added icons go where there's room, or in from a slot" {
  var board = Board(strip, arranged("a b c d | e f g | h"))
  board.add(["p", "q"])
  expect board.arrangement == arranged("a b c d | e f g p | h q")

  board = Board(strip, arranged("a b c d | e f g | h"))
  board.add(["p", "q", "r"], :slot(on_page(0, 1).slot))
  expect board.arrangement == arranged("a p q r | b c d e | f g h")

  board = Board(strip, arranged("a b c d"))
  board.add(["p"])
  expect board.arrangement == arranged("a b c d | p")
}

test "a refused change alters nothing" {
  var board = Board(strip, arranged("a Work:x+y / z"))
  (work, scene) = (on_page(0, 1).slot, board.scene())
  expect board.add(["p", "x"]) fails :already_there("x")
  expect board.add(["p", "p"]) fails :listed_twice("p")
  expect board.add(["p", "q"], :slot(in_dock(1).slot)) fails :no_room_in_dock
  expect board.add(["p", "q"], :folder(work)) fails :no_room_in_folder
  expect board.add(["p"], :slot(on_page(1, 0).slot)) fails :no_such_page(1)
  expect board.remove(["a", "p"]) fails :not_there("p")
  expect board.rename(on_page(0, 0).slot, "Play") fails :not_a_folder
  expect board.arrangement == arranged("a Work:x+y / z") and board.scene() == scene

  board.add(["p"], :folder(work))
  board.rename(work, "Play")
  expect board.arrangement == arranged("a Play:x+y+p / z")
}

test "the same page stays showing, and a folder stays open until it dissolves" {
  var board = Board(strip, arranged("a | b Work:x+y+w | c"))
  expect board.open_folder(on_page(1, 1).slot) and board.page() == 1
  board.remove(["a", "b", "w"])
  expect board.arrangement == arranged("Work:x+y | c") and board.page() == 0
  expect board.scene().open_folder?.slot == on_page(0, 0).slot

  board.remove(["x"])
  expect board.arrangement == arranged("y | c") and board.scene().open_folder is none

  board.remove(["y"])
  expect board.arrangement == arranged("c") and board.page() == 0
}

test "if the page that's showing is removed, the next shows, or else the last" {
  (icons, page) = each(("c", 2), ("a c d", 1), ("c d e", 1), ("a b c d e", 0))
  var board = Board(strip, arranged("a | b | c | d | e"))
  expect board.show_page(2)
  board.remove(listed(icons))
  expect board.page() == page
}

test "an open folder that spills stays open, and the page doesn't turn" {
  var board = Board(strip, arranged("a b Play:v+w Work:x+y"))
  expect board.open_folder(on_page(0, 3).slot)
  board.add(["p"], :slot(on_page(0, 0).slot))
  expect board.page() == 0 and board.scene().open_folder?.name == "Work"
  expect board.place_at(Point(90, 200)) == on_page(1, 0, 0)
}

test "an open folder that goes doesn't leave the next one open" {
  var board = Board(strip, arranged("Work:x+y Play:v+w"))
  expect board.open_folder(on_page(0, 0).slot)
  board.remove(["x", "y"])
  expect board.scene().open_folder is none
}

// Taking back the last drop.
import springboard { Board, Outcome, Point }
import ../core/notation { arranged, on_page }
import ../core/sample_layouts { launcher, strip }
import ./checks { check_change }
import ./finger { holding }
import ./model_changes { Request }

// Grabs at time 0, and drops at 100 ms.
fn drag(edit board: Board, from: Point, to: Point) -> Outcome? {
  expect board.grab(from, 0s)
  board.drop(to, 100ms)?.outcome
}

// A board whose first item has been dropped in the third slot.
fn after_a_drop(text: Str) -> Board {
  var board = Board(strip, arranged(text))
  expect drag(edit board, Point(45, 50), Point(225, 50)) == :inserted
  board
}

// A board whose first icon has been grouped with the second item.
fn after_grouping(text: Str) -> Board {
  var board = holding(launcher, text, Point(45, 50)).board
  board.move_to(Point(135, 50), 100ms)
  expect board.drop(Point(135, 50), 650ms)?.outcome is some(:made_folder | :joined_folder)
  board
}

test "an undo takes back a new folder, once" {
  var board = Board(strip, arranged("a b c d | e"))
  expect not board.can_undo() and not board.undo()
  expect board.grab(Point(45, 50), 0s)
  board.move_to(Point(135, 50), 100ms)
  expect board.drop(Point(135, 50), 650ms)?.arrangement == arranged("b+a c d | e")
  expect board.can_undo()
  expect board.undo() and board.arrangement == arranged("a b c d | e")
  expect not board.can_undo()
  expect not board.undo() and board.arrangement == arranged("a b c d | e")
}

test "an undo brings back spilled icons, and the page that was showing" {
  var board = Board(strip, arranged("a b c d | e f g h / z"))
  expect drag(edit board, Point(45, 690), Point(100, 50)) == :inserted
  expect board.arrangement == arranged("a z b c | d e f g | h")
  expect board.show_page(2)
  expect board.undo()
  expect board.arrangement == arranged("a b c d | e f g h / z") and board.page() == 0
}

test "an undo brings back a dissolved folder, named and open" {
  var board = Board(strip, arranged("a Work:x+y b"))
  expect board.open_folder(on_page(0, 1).slot)
  expect drag(edit board, Point(90, 200), Point(315, 50)) == :inserted
  expect board.arrangement == arranged("a y b x") and board.scene().open_folder is none
  expect board.undo() and board.arrangement == arranged("a Work:x+y b")
  expect board.scene().open_folder?.name == "Work"
}

test "an undo brings back an emptied page" {
  var board = Board(strip, arranged("a | b | c"))
  expect board.show_page(1) and board.grab(Point(45, 50), 0s)
  board.move_to(Point(5, 50), 100ms)
  expect board.drop(Point(5, 50), 700ms)?.arrangement == arranged("a b | c") and board.page() == 0
  expect board.undo() and board.arrangement == arranged("a | b | c") and board.page() == 1
}

test "an undo goes back one step only" {
  var board = after_a_drop("a b c d")
  expect board.arrangement == arranged("b c a d")
  expect drag(edit board, Point(315, 50), Point(45, 50)) == :inserted
  expect board.arrangement == arranged("d b c a")
  expect board.undo() and board.arrangement == arranged("b c a d")
  expect not board.undo() and board.arrangement == arranged("b c a d")
}

test "an undo does nothing during a drag, and looks past one that's canceled or returned" {
  var board = after_a_drop("a b c d")
  expect board.grab(Point(45, 50), 0s)
  scene = board.scene()
  expect not board.can_undo() and not board.undo()
  expect board.scene() == scene and scene.held?.item == :icon("b")
  board.cancel()
  expect drag(edit board, Point(135, 50), Point(135, 50)) == :returned
  expect board.undo() and board.arrangement == arranged("a b c d")
}

test "an undo opens the folder that was open, in place of another" {
  var board = Board(strip, arranged("a Work:x+y+w Play:p+q"))
  expect board.open_folder(on_page(0, 1).slot)
  expect drag(edit board, Point(90, 200), Point(270, 200)) == :inserted
  expect board.arrangement == arranged("a Work:y+w+x Play:p+q")
  expect board.close_folder() and board.open_folder(on_page(0, 2).slot)
  expect board.undo() and board.arrangement == arranged("a Work:x+y+w Play:p+q")
  expect board.scene().open_folder?.name == "Work"
}

test "a change after the drop leaves nothing to undo, even during a drag that's canceled" {
  (request, expected) = each(
    (Request.add(["p"], :first_room), "Work:x+y b a p"),
    (Request.remove(["b"]), "Work:x+y a"),
    (Request.rename(on_page(0, 0).slot, "Play"), "Play:x+y b a"),
  )
  var board = after_a_drop("a Work:x+y b")
  if each(false, true) { expect board.grab(Point(135, 50), 0s) }
  expect check_change(edit board, request)
  board.cancel()
  expect not board.can_undo()
  expect not board.undo() and board.arrangement == arranged(expected)
}

test "a change that's refused or alters nothing leaves the drop undoable" {
  var board = after_a_drop("a Work:x+y b")
  expect board.add(["x"]) fails :already_there("x")
  expect board.remove(["p"]) fails :not_there("p")
  expect board.rename(on_page(0, 1).slot, "Play") fails :not_a_folder
  board.add([])
  board.remove([])
  board.rename(on_page(0, 0).slot, "Work")
  expect board.undo() and board.arrangement == arranged("a Work:x+y b")
}

test "an undo keeps the changes that were made during its drag" {
  var board = Board(strip, arranged("a | b Work:x+y c"))
  expect board.show_page(1) and board.grab(Point(45, 50), 0s)
  board.remove(["a"])
  board.add(["p"])
  board.rename(on_page(0, 1).slot, "Play")
  expect board.drop(Point(225, 50), 100ms)?.arrangement == arranged("Play:x+y c b p")
  expect board.undo() and board.arrangement == arranged("b Play:x+y c p") and board.page() == 0
}

test "naming the new folder leaves its drop undoable, even during a later drag" {
  var board = after_grouping("a b Work:x+y")
  board.rename(on_page(0, 0).slot, "New")
  expect board.can_undo()
  if each(false, true) { expect board.grab(Point(each(45, 135), 50), 1s) }
  board.rename(on_page(0, 0).slot, "Play")
  board.cancel()
  expect board.can_undo() and board.arrangement == arranged("Play:b+a Work:x+y")
  expect board.undo() and board.arrangement == arranged("a b Work:x+y")
}

test "renaming another folder, or one that the drop only joined, leaves nothing to undo" {
  (text, index) = each(("a b Work:x+y", 1), ("a Work:x+y", 0))
  var board = after_grouping(text)
  board.rename(on_page(0, index).slot, "Play")
  expect not board.can_undo() and not board.undo()
}

test "adding to the new folder leaves nothing to undo, and naming it doesn't bring that back" {
  var board = after_grouping("a b")
  board.add(["p"], :folder(on_page(0, 0).slot))
  board.rename(on_page(0, 0).slot, "Play")
  expect not board.undo() and board.arrangement == arranged("Play:b+a+p")
}

test "undoing a later drop keeps a name that was given during its drag" {
  var board = after_grouping("a b c")
  expect board.grab(Point(45, 50), 1s)
  board.rename(on_page(0, 0).slot, "Play")
  expect board.drop(Point(135, 50), 2s)?.arrangement == arranged("c Play:b+a")
  expect board.undo() and board.arrangement == arranged("Play:b+a c")
}

test "naming the new folder leaves its drop undoable, though that drop renumbered its page" {
  var board = holding(launcher, "a | b c", Point(45, 50)).board
  board.move_to(Point(355, 50), 100ms)
  board.tick(700ms)
  board.move_to(Point(135, 50), 800ms)
  expect board.drop(Point(135, 50), 1300ms)?.arrangement == arranged("b c+a")
  board.rename(on_page(0, 1).slot, "Play")
  expect board.undo() and board.arrangement == arranged("a | b c") and board.page() == 0
}

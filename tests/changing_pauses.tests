// Which waits go on through a change, and which start again.
import springboard { Board, Point }
import ../core/notation { arranged, in_dock, listed, on_page }
import ../core/sample_layouts { center, phone, strip }
import ./finger { holding, holding_from_folder }

const second_center = Point(135, 50)

// Holds the first item over the center of the second, from 100 ms until 600 ms.
fn paused(text: Str) -> Board {
  var board = holding(strip, text, Point(45, 50)).board
  board.move_to(second_center, 100ms)
  board.tick(600ms)
  board
}

fn previewed(board: Board) -> List<Text> { board.scene().folder_preview?.folder.icons else [] }

test "a preview stays through a change elsewhere, and the change outlasts a drop or a cancel" {
  var board = paused("a b c d | e")
  board.add(["p"])
  expect previewed(board) == ["b", "a"]
  var canceled = copy board
  canceled.cancel()
  expect canceled.arrangement == arranged("a b c d | e p")
  expect board.drop(second_center, 650ms)?.arrangement == arranged("b+a c d | e p")
}

test "an icon that slides under the pointer needs a whole pause of its own" {
  (time, after) = each((1099ms, "c a d | e"), (1100ms, "c+a d | e"))
  var board = paused("a b c d | e")
  board.remove(["b"])
  expect board.scene().folder_preview is none
  expect board.drop(second_center, time)?.arrangement == arranged(after)
}

test "a dock that fills up sends the gap back, and its new icon needs a whole pause" {
  (time, after) = each((799ms, "a b / z p"), (800ms, "b / z p+a"))
  var board = holding(strip, "a b / z", Point(45, 50)).board
  board.move_to(Point(135, 690), 100ms)
  board.tick(300ms)
  expect board.scene().held?.gap == strip.dock?.slot_rect(1)
  board.add(["p"], :slot(in_dock(1).slot))
  expect board.arrangement == arranged("a b / z p")
  expect board.scene().held?.gap == strip.page.slot_rect(0)
  dropped = board.drop(Point(135, 690), time) else panic("a is held")
  expect dropped.arrangement == arranged(after) and (dropped.outcome is :returned) == (time < 800ms)
}

test "a new name is enough to start the wait again, but the same name isn't" {
  (name, icons) = each(("Work", "x y a"), ("Play", ""))
  var board = paused("a Work:x+y")
  board.rename(on_page(0, 1).slot, name)
  expect previewed(board) == listed(icons)
}

test "a folder that dissolves in the hand needs a whole pause before it's grouped" {
  var board = holding(strip, "x+y / z w", Point(45, 50)).board
  board.move_to(Point(45, 690), 100ms)
  board.tick(600ms)
  board.remove(["y"])
  board.tick(1099ms)
  expect board.scene().folder_preview is none
  board.tick(1100ms)
  expect previewed(board) == ["z", "x"]
}

test "a preview stays when its page gets another number" {
  var board = Board(strip, arranged("e | a b"))
  expect board.show_page(1) and board.grab(Point(45, 50), 0s)
  board.move_to(second_center, 100ms)
  board.tick(600ms)
  board.remove(["e"])
  expect board.drop(Point(136, 50), 610ms)?.arrangement == arranged("b+a")
}

test "the wait for a push only starts again if its slot shows something else" {
  (icon, time) = each(("c", 300ms), ("a", 450ms))
  var board = holding(strip, "a b c / z", Point(45, 690)).board
  board.move_to(Point(100, 50), 100ms)
  board.tick(250ms)
  board.remove([icon])
  board.tick(time - 1ms)
  expect board.scene().held?.gap == strip.dock?.slot_rect(0)
  board.tick(time)
  expect board.scene().held?.gap == strip.page.slot_rect(1)
}

test "the wait for a page turn goes on" {
  var board = holding(strip, "a b c d | e", Point(45, 50)).board
  board.move_to(Point(355, 50), 100ms)
  board.tick(600ms)
  board.remove(["d"])
  board.tick(700ms)
  expect board.page() == 1
}

test "a pointer only acts on what slides under it once it sets off" {
  (time, after) = each((799ms, "p a b d | c e"), (800ms, "p a b c+d | e"))
  var board = holding(strip, "a b c d | e", Point(315, 50)).board
  board.tick(300ms)
  board.add(["p"], :slot(on_page(0, 0).slot))
  var still = copy board
  expect still.drop(Point(315, 50), time)?.arrangement == arranged("p a b c | d e")
  board.move_to(Point(324, 50), 300ms)
  expect board.drop(Point(324, 50), time)?.arrangement == arranged(after)
}

test "the pause over an icon that was behind a folder starts when the folder closes" {
  (wait, after) = each((499ms, "b x c"), (500ms, "b+x c"))
  var finger = holding_from_folder(phone, "x+a b c")
  finger.slide(center(1))
  finger.wait(1s)
  finger.board.remove(["a"])
  finger.wait(wait)
  expect finger.drop().arrangement == arranged(after)
}

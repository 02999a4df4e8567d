import springboard { Drop }
import ../core/notation { arranged, on_page }
import ../core/sample_layouts { center, dock_center, left_edge, nowhere, phone, right_edge, rim }
import ./finger { Finger, holding }

test "pages turn one at a time at an edge, from the first to an empty one at the end" {
  var finger = holding(phone, each("x a | b | c", "x a | b | c |"), center(0))
  finger.jump(right_edge)
  for page in 0..3 {
    finger.wait(599ms)
    expect finger.board.page() == page
    finger.wait(1ms)
    expect finger.board.page() == page + 1
  }

  finger.wait(1_000_000h)
  expect finger.board.page() == 3
  finger.jump(left_edge)
  finger.wait(1h)
  expect finger.board.page() == 0
}

test "leaving the edge starts the wait again" {
  var finger = holding(phone, "x a | b", center(0))
  for point in [right_edge, nowhere, right_edge] {
    finger.jump(point)
    finger.wait(500ms)
  }

  expect finger.board.page() == 0
}

test "a drop at an edge lands at the end of the page that was turned to" {
  (before, after) =
    each(("x a", "a | x"), ("x a | b", "a | b x"), ("x a | b c d e f g", "a | b c d e f x | g"))
  var finger = holding(phone, before, center(0))
  finger.jump(right_edge)
  finger.wait(600ms)
  expect finger.drop().arrangement == arranged(after) and finger.board.page() == 1
}

test "icons spilled from one page return when the drag goes on to the next" {
  var finger = holding(phone, "a b c d e f | g / x", dock_center(0))
  finger.jump(rim(0))
  finger.wait(1s)
  finger.jump(right_edge)
  finger.wait(600ms)
  finger.jump(center(0))
  finger.wait(500ms)
  expect finger.drop().arrangement == arranged("a b c d e f | g+x")
}

test "a drop removes the page that it emptied, and no other" {
  var finger = holding(phone, "x | a | | b", center(0))
  finger.jump(right_edge)
  finger.wait(600ms)
  expect finger.drop()
    == Drop { outcome: :inserted, place: on_page(0, 1), arrangement: arranged("a x | | b") }
  expect finger.board.page() == 0
}

test "an item that's alone on the last page has returned if it's dropped on a new one" {
  (text, last) = each(("a | x", 1), ("x", 0), ("a | Work:x+y", 1))
  var finger = Finger(phone, text)
  expect finger.board.show_page(last)
  finger.grab(center(0))
  finger.jump(right_edge)
  finger.wait(600ms)
  finger.jump(each(right_edge, center(4)))
  expect finger.drop()
    == Drop { outcome: :returned, place: on_page(last, 0), arrangement: arranged(text) }
  expect finger.board.page() == last
}

test "the only page stays, even when it's emptied" {
  var finger = holding(phone, "x", center(0))
  finger.jump(dock_center(1))
  expect finger.drop().arrangement == arranged("/ x")
}

test "the spare page is gone if nothing lands on it, and a cancel turns back" {
  var finger = holding(phone, "x a | b", center(0))
  finger.jump(right_edge)
  finger.wait(1h)
  finger.jump(nowhere)
  if each(true, false) {
    expect finger.drop().arrangement == arranged("x a | b") and finger.board.page() == 1
  } else {
    finger.board.cancel()
    expect finger.board.page() == 0
  }
}

test "the caller can show any page between drags" {
  var finger = Finger(phone, "a | b x")
  expect not finger.board.show_page(each(-1, 2))
  expect finger.board.show_page(1)
  finger.grab(center(1))
  expect not finger.board.show_page(0)
  finger.slide(center(0))
  expect finger.drop().arrangement == arranged("a | x b")
}

test "a sweep that ends at an edge pushes the last icon in its row too" {
  var finger = holding(phone, "x a b c", center(0))
  finger.slide(right_edge, each(50ms, 200ms, 1s))
  expect finger.drop().arrangement == arranged("a b x c")
}

import ./notation { arranged, in_dock, listed, on_page }

const small = Capacity { page: 3, dock: 2, folder: 3 }

fn adding(text: Str, icons: Str, to: Destination = :first_room) -> Arrangement {
  added(arranged(text), listed(icons), to, small).after
}

test "each added icon goes last on the first page that has room, or else on a new one" {
  expect adding("a b c | d e | | f", "p q") == arranged("a b c | d e p | q | f")
  expect adding("a b / z", "p q r s t") == arranged("a b p | q r s | t / z")
}

test "icons that are added at a slot spill as far as they have to, and no further" {
  expect adding("a | b c d | e | f", "p q", :slot(on_page(1, 1).slot))
    == arranged("a | b p q | c d e | f")
  expect adding("a b | | c", "p q r s t u v w", :slot(on_page(0, 0).slot))
    == arranged("p q r | s t u | v w a | b c")
}

test "a slot past the last item means just after it, even on a full page" {
  index = each(3, 1 << 56)
  expect adding("a | b", "p", :slot(on_page(0, index).slot)) == arranged("a p | b")
  expect adding("a b c | d", "p", :slot(on_page(0, index).slot)) == arranged("a b c | p d")
  expect adding("/ z", "p", :slot(in_dock(index).slot)) == arranged("/ z p")
}

test "icons only go into a folder that's named as one, and they go last" {
  expect adding("Work:x+y", "p", :slot(on_page(0, 0).slot)) == arranged("p Work:x+y")
  expect adding("Work:x+y", "p", :folder(on_page(0, 0).slot)) == arranged("Work:x+y+p")
  expect adding("/ x+y", "p", :folder(in_dock(0).slot)) == arranged("/ x+y+p")
}

test "an empty list adds nothing, but its destination has to exist" {
  to = each(Destination.first_room, :slot(on_page(0, 0).slot), :slot(in_dock(0).slot))
  expect adding("| a b c / y z", "", to) == arranged("| a b c / y z")
  expect adding("a", "", :slot(on_page(1, 0).slot)) fails :no_such_page(1)
}

test "an add that's refused says why" {
  (icons, to, message) = each(
    ("a p p", Destination.first_room, "the icon p is listed twice"),
    ("p z a", :slot(on_page(1, 0).slot), "the icon z is already there"),
    ("y", :first_room, "the icon y is already there"),
    ("p q", :slot(in_dock(0).slot), "the dock lacks room"),
    ("p q", :folder(on_page(0, 1).slot), "the folder lacks room"),
    ("p", :folder(on_page(1, 0).slot), "page 1 doesn't exist"),
    ("p", :folder(on_page(0, 0).slot), "the slot holds no folder"),
    ("p", :folder(in_dock(1).slot), "the slot holds no folder"),
  )

  var refusal = ""
  _ = adding("a x+y / z", icons, to) catch e { refusal = e.text() }
  expect refusal == message
}

fn removing(text: Str, icons: Str) -> Arrangement { removed(arranged(text), listed(icons)).after }

test "a page, dock or folder closes up, and nothing comes back from later pages" {
  expect removing("a b Work:x+y+w | c / d e", "y d a") == arranged("b Work:x+w | c / e")
}

test "a folder that's left with one icon dissolves, and one that's left with none goes" {
  expect removing("Work:x+y+w a / Play:p+q b", "x w p q") == arranged("y a / b")
}

test "only a page that the removal empties is removed, and one page always remains" {
  change = removed(arranged("a | | x+y | b c"), listed("a b x y"))
  expect change.after == arranged("| c") and change.kept_pages == [false, true, false, true]
  expect removing("a | b / z", "a b") == arranged("/ z")
  expect removing("a | | b", "") == arranged("a | | b")
}

test "a removal that's refused says why" {
  (icons, message) = each(
    ("p a a", "the icon a is listed twice"),
    ("a Work p", "the icon Work isn't there to remove"),
  )
  var refusal = ""
  _ = removing("a Work:x+y", icons) catch e { refusal = e.text() }
  expect refusal == message
}

test "only a folder can be renamed, and any name will do" {
  before = arranged("a Work:x+y / Play:p+q")
  expect renamed(before, in_dock(0).slot, "Work").after == arranged("a Work:x+y / Work:p+q")
  expect renamed(before, on_page(0, 1).slot, "").after == arranged("a x+y / Play:p+q")
  expect renamed(before, each(on_page(0, 0), on_page(0, 2)).slot, "Home") fails :not_a_folder
  expect renamed(before, on_page(1, 0).slot, "Home") fails :no_such_page(1)
}

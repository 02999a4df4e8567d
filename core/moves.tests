import ./notation { arranged, in_dock, on_page }

const small = Capacity { page: 3, dock: 2, folder: 3 }

fn after(text: Str, from: Place, to: Place) -> Arrangement? {
  moved(arranged(text), from, to, small)
}

test "a move within a page shifts the icons between, and spills nothing" {
  expect after("a b c | d", on_page(0, 0), on_page(0, 2)) == arranged("b c a | d")
  expect after("a b c | d", on_page(0, 2), on_page(0, 0)) == arranged("c a b | d")
}

test "a spill runs through full pages, and stops at the first with room" {
  expect after("a b c | d e f | g | h / x", in_dock(0), on_page(0, 1))
    == arranged("a x b | c d e | f g | h")
}

test "a spill from the last page makes a new one" {
  expect after("x a | b c d", on_page(0, 0), on_page(1, 2)) == arranged("a | b c x | d")
}

test "a spill stops at the page that the icon came from" {
  expect after("a b c | d x e | f", on_page(1, 1), on_page(0, 0)) == arranged("x a b | c d e | f")
}

test "a full dock takes nothing more, but can be reordered" {
  expect after("x / a", on_page(0, 0), in_dock(0)) == arranged("/ x a")
  expect after("x / a b", on_page(0, 0), in_dock(0)) is none
  expect after("x / a b", in_dock(1), in_dock(0)) == arranged("x / b a")
}

test "a move may start one new page, and can't leave a hole" {
  expect after("a b", on_page(0, 0), on_page(1, 0)) == arranged("b | a")
  expect after("a b", on_page(0, 0), each(on_page(2, 0), on_page(0, 2), in_dock(1))) is none
  expect after("a b", each(on_page(0, 2), on_page(1, 0), in_dock(0)), on_page(0, 0)) is none
}

test "an icon that moves inside another makes a folder, or joins one" {
  expect after("x a b", on_page(0, 0), on_page(0, 1, 1)) == arranged("a b+x")
  expect after("x / a Work:b+c", on_page(0, 0), in_dock(1, 2)) == arranged("/ a Work:b+c+x")
}

test "a full folder takes nothing, and no folder goes inside another" {
  expect after("x a+b+c", on_page(0, 0), on_page(0, 0, each(0, 3))) is none
  expect after(each("a x+y", "a+b x+y"), on_page(0, 1), on_page(0, 0, 1)) is none
}

test "a folder dissolves when one icon remains, and no sooner" {
  expect after("Work:a+b+x", on_page(0, 0, 2), on_page(0, 1)) == arranged("Work:a+b x")
  expect after("Work:x+a", on_page(0, 0, 0), on_page(0, 1)) == arranged("a x")
  expect after("b / x+a", in_dock(0, 0), on_page(0, 0, 1)) == arranged("b+x / a")
}

test "an icon that leaves a folder for its own full page spills another" {
  expect after("a+x b c", on_page(0, 0, 1), on_page(0, 0)) == arranged("x a b | c")
}

test "a reordered folder keeps its name, whether it's full or has only two icons" {
  expect after("Work:a+b", on_page(0, 0, 0), on_page(0, 0, 1)) == arranged("Work:b+a")
  expect after("Work:a+b+c", on_page(0, 0, 2), on_page(0, 0, 0)) == arranged("Work:c+a+b")
}

test "a position that a folder doesn't have is refused" {
  expect after("a+b c", each(on_page(0, 0, 2), on_page(0, 1, 0)), on_page(0, 0)) is none
  expect after(
    "a+b c",
    on_page(0, 0, 0),
    each(on_page(0, 0, 2), on_page(0, 1, 2), on_page(0, 2, 0)),
  ) is none
}

import ./notation { arranged, in_dock, on_page }

const small = Capacity { page: 3, dock: 2, folder: 3 }

fn after(text: Str, from: Slot, to: Slot) -> Arrangement? { moved(arranged(text), from, to, small) }

test "a move within a page shifts the icons between, and spills nothing" {
  expect after("a b c | d", on_page(0, 0), on_page(0, 2)) == arranged("b c a | d")
  expect after("a b c | d", on_page(0, 2), on_page(0, 0)) == arranged("c a b | d")
}

test "a spill runs through full pages, and stops at the first with room" {
  expect after("a b c | d e f | g | h / x", in_dock(0), on_page(0, 1))
    == arranged("a x b | c d e | f g | h")
}

test "a spill from the last page makes a new one" {
  expect after("x a | b c d", on_page(0, 0), on_page(1, 2)) == arranged("a | b c x | d")
}

test "a spill stops at the page that the icon came from" {
  expect after("a b c | d x e | f", on_page(1, 1), on_page(0, 0)) == arranged("x a b | c d e | f")
}

test "a full dock takes nothing more, but can be reordered" {
  expect after("x / a", on_page(0, 0), in_dock(0)) == arranged("/ x a")
  expect after("x / a b", on_page(0, 0), in_dock(0)) is none
  expect after("x / a b", in_dock(1), in_dock(0)) == arranged("x / b a")
}

test "a move may start one new page, and can't leave a hole" {
  expect after("a b", on_page(0, 0), on_page(1, 0)) == arranged("b | a")
  expect after("a b", on_page(0, 0), each(on_page(2, 0), on_page(0, 2), in_dock(1))) is none
  expect after("a b", each(on_page(0, 2), on_page(1, 0), in_dock(0)), on_page(0, 0)) is none
}

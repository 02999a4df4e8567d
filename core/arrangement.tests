import ./notation { arranged, on_page }

const small = Capacity { page: 3, dock: 2, folder: 3 }

test "an arrangement may be empty, or exactly full" {
  check(arranged(each("", "| |", "a b c+d+e | f g h / i j+k+l")), small)
}

test "an icon can't be in two places" {
  text = each("a a", "a | a", "a / a", "a b+a", "a+a", "a+b / c+a")
  expect check(arranged(text), small) fails :repeated_icon("a")
}

test "nothing may hold more than its capacity" {
  expect check(arranged("a | b c d e"), small) fails :page_too_full(1)
  expect check(arranged("/ a b c"), small) fails :dock_too_full
  expect check(arranged(each("a+b+c+d", "/ a+b+c+d")), small) fails :folder_too_full(_)
}

test "a folder needs two icons" {
  expect check(arranged(each("Work:", "Work:a", "/ Work:a")), small) fails :folder_too_small(_)
}

test "a refusal says what's wrong, and where" {
  (text, message) = each(
    ("a | a", "the icon a appears more than once"),
    ("a | b c d e", "page 1 has more items than slots"),
    ("/ a b c", "the dock has more items than slots"),
    ("Work:a+b+c+d", `the folder "Work" has more icons than slots`),
    ("Work:a", `the folder "Work" has fewer than two icons`),
  )

  var refusal = ""
  check(arranged(text), small) catch e { refusal = e.text() }
  expect refusal == message
}

test "only a folder has anything inside it" {
  arrangement = arranged("a b+c")
  expect arrangement.item_at(on_page(0, 1, 1)) == :icon("c")
  expect arrangement.item_at(each(on_page(0, 0, 0), on_page(0, 1, 2), on_page(1, 0))) is none
}

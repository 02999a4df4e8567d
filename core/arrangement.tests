import ./notation { arranged }

const small = Capacity { page: 3, dock: 2, folder: 3 }

test "an arrangement may be empty, or exactly full" {
  check(arranged(each("", "| |", "a b c+d+e | f g h / i j+k+l")), small)
}

test "an icon can't be in two places" {
  text = each("a a", "a | a", "a / a", "a b+a", "a+a", "a+b / c+a")
  expect check(arranged(text), small) fails :repeated_icon("a")
}

test "nothing may hold more than its capacity" {
  expect check(arranged("a | b c d e"), small) fails :page_too_full(1)
  expect check(arranged("/ a b c"), small) fails :dock_too_full
  expect check(arranged(each("a+b+c+d", "/ a+b+c+d")), small) fails :folder_too_full(_)
}

test "a folder needs two icons" {
  expect check(arranged(each("Work:", "Work:a", "/ Work:a")), small) fails :folder_too_small(_)
}

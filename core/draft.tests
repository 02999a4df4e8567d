import ./notation { arranged, in_dock, on_page }

fn holding(text: Str, origin: Place) -> Draft {
  lift(arranged(text), origin, Capacity { page: 3, dock: 2, folder: 3 }) else panic("no such item")
}

test "spilled icons return when the gap moves on, and so does the page that they needed" {
  var draft = holding("a b c | d e f / x", in_dock(0))
  draft.push_aside(on_page(0, 0).slot)
  expect draft.shown == arranged("x a b | c d e | f")
  draft.push_aside(on_page(1, 2).slot)
  expect draft.shown == arranged("a b c | d e x | f")
  draft.enter(none)
  expect draft.shown == arranged("a b c | d e f / x")
}

test "a gap in an empty slot closes up to the last item" {
  var draft = holding("x a | b", on_page(0, 0))
  draft.push_aside(on_page(0, 2).slot)
  expect draft.shown == arranged("a x | b")
  draft.push_aside(on_page(1, 2).slot)
  expect draft.shown == arranged("a | b x")
}

test "a full dock opens no gap, but offers a folder" {
  var draft = holding("x / a b", on_page(0, 0))
  draft.push_aside(in_dock(1).slot)
  expect draft.gap == on_page(0, 0)
  expect draft.offer_at(in_dock(1).slot)?.place == in_dock(1, 1)
}

test "an offer is for the icon that's shown in the slot, wherever the gap is" {
  var draft = holding("a b / x", in_dock(0))
  draft.push_aside(on_page(0, 1).slot)
  expect draft.offer_at(on_page(0, 0).slot)?.place == on_page(0, 0, 1)
  expect draft.offer_at(on_page(0, 1).slot) is none
  expect draft.offer_at(on_page(0, 2).slot)
    == Offer { place: on_page(0, 1, 1), folder: Folder { icons: ["b", "x"] } }
}

test "an icon's own folder takes it back unchanged, even after dissolving" {
  text = each("Work:x+a", "Work:x+a+b")
  var draft = holding(text, on_page(0, 0, 0))
  draft.push_aside(on_page(0, 0).slot)
  offer = draft.offer_at(on_page(0, 1).slot) else panic("no offer")
  expect offer.folder.name == "Work"
  draft.move_gap(offer.place)
  expect draft.shown == arranged(text)
}

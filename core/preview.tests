import ./notation { arranged, in_dock, on_page }

fn holding(text: Str, origin: Place) -> Preview {
  lift(arranged(text), origin, Capacity { page: 3, dock: 2, folder: 3 }) else panic("no such item")
}

test "spilled icons return when the gap moves on, and so does the page that they needed" {
  var preview = holding("a b c | d e f / x", in_dock(0))
  preview.push_aside(on_page(0, 0).slot)
  expect preview.shown == arranged("x a b | c d e | f")
  preview.push_aside(on_page(1, 2).slot)
  expect preview.shown == arranged("a b c | d e x | f")
  preview.enter(none)
  expect preview.shown == arranged("a b c | d e f / x")
}

test "a gap in an empty slot closes up to the last item" {
  var preview = holding("x a | b", on_page(0, 0))
  preview.push_aside(on_page(0, 2).slot)
  expect preview.shown == arranged("a x | b")
  preview.push_aside(on_page(1, 2).slot)
  expect preview.shown == arranged("a | b x")
}

test "a full dock opens no gap, but offers a folder" {
  var preview = holding("x / a b", on_page(0, 0))
  preview.push_aside(in_dock(1).slot)
  expect preview.gap == on_page(0, 0)
  expect preview.offer_at(in_dock(1).slot)?.place == in_dock(1, 1)
}

test "an offer is for the icon that's shown in the slot, wherever the gap is" {
  var preview = holding("a b / x", in_dock(0))
  preview.push_aside(on_page(0, 1).slot)
  expect preview.offer_at(on_page(0, 0).slot)?.place == on_page(0, 0, 1)
  expect preview.offer_at(on_page(0, 1).slot) is none
  expect preview.offer_at(on_page(0, 2).slot)
    == Offer { place: on_page(0, 1, 1), folder: Folder { icons: ["b", "x"] } }
}

test "an icon's own folder takes it back unchanged, even after dissolving" {
  text = each("Work:x+a", "Work:x+a+b")
  var preview = holding(text, on_page(0, 0, 0))
  preview.push_aside(on_page(0, 0).slot)
  offer = preview.offer_at(on_page(0, 1).slot) else panic("no offer")
  expect offer.folder.name == "Work"
  preview.move_gap(offer.place)
  expect preview.shown == arranged(text)
}

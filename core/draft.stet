// The arrangement as it looks during a drag, with a gap for the item that's held.
//
// Each look is one move away from the saved arrangement, and is never made from the look before it.
// That's why spilled icons come back when the gap moves on.
import ./arrangement { Area, Arrangement, Capacity, Folder, Item, Place, Slot, as_folder }
import ./moves { can_group, moved }
import ./order { Remnant, keeps_the_rest, rest_of }

pub type Draft {
  pub readonly start: Arrangement,
  pub readonly capacity: Capacity,
  pub readonly held: Item,
  pub readonly origin: Place,
  pub readonly gap: Place,
  // This has the held item in the gap.
  pub readonly shown: Arrangement,
}
  claim @start.item_at(@origin) == @held

  // What's shown depends on where the gap is, and not on where it has been.
  claim if @gap == @origin {
    @shown == @start
  } else {
    moved(@start, @origin, @gap, @capacity) == @shown
  }
  claim @shown.is_rearranged(@start, @capacity)
  claim keeps_the_rest(@shown, @start, @held) and @shown.item_at(@gap) == @held
  claim @is_grouping() or @shown.groups_nothing_new(@start)

pub spec fn Draft.is_grouping(self) -> Bool { moves.is_grouping(@origin, @gap) }

// The gap is at the origin, or in a slot of this area.
pub spec fn Draft.has_entered(self, area: Area) -> Bool { @gap == @origin or @has_gap_in(area) }

// The gap is as near to this slot as it can get.
pub spec fn Draft.is_pushed(self, slot: Slot) -> Bool {
  place = @gap_for(slot)
  @gap == place or (place != @origin and moved(@start, @origin, place, @capacity) is none)
}

// The name and the icons of what's shown in a slot, with the held item's icons left out.
pub spec fn Draft.rest_at(self, slot: Slot) -> [Remnant] {
  opaque
  if @shown.get(slot) is some(item) { rest_of(item, @held) } else { [] }
}

// A folder that the held icon could be dropped into, as it would be afterward. After a pause, the
// scene shows it as the folder preview.
pub data Offer { place: Place, folder: Folder }

// Returns none if there's nothing at the origin.
pub fn lift(start: Arrangement, origin: Place, capacity: Capacity) -> Draft? {
  Draft { start, capacity, held: try start.item_at(origin), origin, gap: origin, shown: start }
}

// The gap stays where it is if there's no room there, as in a full dock.
pub fn Draft.move_gap(edit self, place: Place) {
  if place == @gap { return }
  @shown = if place == @origin {
    @start
  } else {
    moved(@start, @origin, place, @capacity) else return
  }

  @gap = place
}

// Opens the gap at a position in the held icon's own folder, or at its last if there are too few.
pub fn Draft.move_gap_in_folder(edit self, index: Size) {
  require @origin.in_folder is not none

  slot = @origin.slot
  if @gap == Place { slot, in_folder: index } { return }
  last = @start.items(slot.area)[slot.index].icons().size - 1
  @move_gap(Place { slot, in_folder: min(index, last) })
}

// Opens the gap at a slot, or just after the area's last item if the slot is beyond that.
pub fn Draft.push_aside(edit self, slot: Slot) {
  claim @is_pushed(slot)
  claim if (old self).is_pushed(slot) { identical(self, old self) }
  claim @gap == old @gap or @has_gap_in(slot.area)

  // Within an area, the gap goes toward the slot and never past it.
  spec from = old @gap.slot.index
  claim if (old self).has_gap_in(slot.area) {
    min(from, slot.index) <= @gap.slot.index <= max(from, slot.index)
  }

  @move_gap(@gap_for(slot))
}

pub fn Draft.gap_for(self, slot: Slot) -> Place {
  others = @start.items(slot.area).size - if is_slot_of(@origin, slot.area) { 1 } else { 0 }
  Place { slot: Slot { ..slot, index: min(slot.index, others) } }
}

// Sends the gap back to the origin, unless it's in the area that the pointer is now over.
pub fn Draft.enter(edit self, area: Area?) {
  if area != @gap.slot.area { @move_gap(@origin) }
}

pub fn Draft.has_gap_in(self, area: Area) -> Bool { is_slot_of(@gap, area) }

// What a slot looks like. The held item stands for its gap, but isn't seen in a folder that it has
// been dragged out of.
pub fn Draft.seen_at(self, slot: Slot) -> Item? {
  claim @rest_at(slot) == if result is some(seen) { rest_of(seen, @held) } else { [] }

  item = try @shown.get(slot)
  if @gap.slot == slot and @gap.in_folder is some(position) {
    proof order.icon_left(as_folder(item), position)
    as_folder(item).without(position)
  } else {
    item
  }
}

// What a drop onto the item that's shown in a slot would make. The slot has to be in the area that
// was last entered, since a spill shifts the items on later pages.
pub fn Draft.offer_at(self, slot: Slot) -> Offer? {
  // The offer is the icon's own folder, or else a move that joins it to the item that's shown.
  claim if @has_entered(slot.area) and result is some(offer) and offer.place != @origin {
    moves.is_grouping(@origin, offer.place)
      and @shown.get(slot) is some(target)
      and Item.folder(offer.folder).is_joining(target, @held)
      and moved(@start, @origin, offer.place, @capacity) is some(after)
      and after.get(offer.place.slot) == :folder(offer.folder)
  }

  // An icon is offered anything else that has room for it.
  claim if @gap != Place { slot }
      and @shown.get(slot) is some(target)
      and can_group(@held, target, @capacity) {
    result is some(offer) and (offer.place != @origin or @origin.in_folder is not none)
  }

  if @gap == Place { slot } { return none }
  target = try @shown.get(slot)
  is_after_gap = @has_gap_in(slot.area) and slot.index > @gap.slot.index
  settled = if is_after_gap { Slot { ..slot, index: slot.index - 1 } } else { slot }

  // An icon that goes back to its own folder gets its old position, even if that folder was full.
  if @origin.in_folder is not none and settled == @origin.slot {
    return Offer { place: @origin, folder: as_folder(@start.items(settled.area)[settled.index]) }
  }

  if not can_group(@held, target, @capacity) { return none }
  folder = as_folder(target)
  Offer {
    place: Place { slot: settled, in_folder: folder.icons.size },
    folder: Folder { ..folder, icons: folder.icons + @held.icons() },
  }
}

fn is_slot_of(place: Place, area: Area) -> Bool {
  place.in_folder is none and place.slot.area == area
}

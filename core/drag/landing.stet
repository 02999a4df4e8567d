// Where a dropped item lands.
part of drag

// An item has `returned` if it's back where it was picked up.
pub type Outcome = returned | inserted | made_folder | joined_folder

// What a drop did, where the item is now, and the whole arrangement afterward.
pub data Drop { outcome: Outcome, place: Place, arrangement: Arrangement }

// Drops the item where the pointer is.
pub fn Drag.finish(edit self) -> Drop {
  claim result.arrangement.is_rearranged(@draft.start, @draft.capacity)
  claim keeps_the_rest(result.arrangement, @draft.start, @draft.held)
  claim result.arrangement.item_at(result.place) == @draft.held
  claim if (old @gesture).paused_center() is none and not (old @draft).is_grouping() {
    result.arrangement.groups_nothing_new(@draft.start) and result.outcome is :returned | :inserted
  }

  claim if result.outcome is :returned and not @draft.start.pages.is_empty() {
    result.place == @draft.origin and result.arrangement == @draft.start
  }

  claim if not (old @draft).is_grouping() and result.outcome is :returned | :inserted {
    not is_grouping(@draft.origin, result.place)
  }

  claim if (old self).is_in_step()
      and @draft.start.fits(@draft.capacity)
      and result.outcome is :made_folder | :joined_folder {
    @gesture.paused_center() is not none
      and (old self).centered_item() is some(target)
      and result.has_grouped(target, @draft.held)
  }

  claim if @gesture.paused_center() is not none
      and @draft.origin.in_folder is none
      and (old self).centered_item() is some(target)
      and can_group(@draft.held, target, @draft.capacity) {
    result.outcome is :made_folder | :joined_folder
  }

  claim if not @gesture.has_set_off and old @view.page < @draft.start.pages.size {
    result.outcome is :returned and @view == old @view
  }

  claim @gesture == old @gesture
  claim @view.page < result.arrangement.pages.size
  claim if (old self).is_in_step() { @view.has_folder_in(result.arrangement) }

  outcome = @settle()
  var arrangement = @draft.shown, place = @draft.gap

  // A page that the item left empty is removed, and the later ones move up.
  if @draft.origin.slot.area is :page(source) and arrangement.pages[source].is_empty() {
    proof order.empty_page(arrangement.pages, source, @draft.held)
    _ = arrangement.pages.remove(source)
    if place.slot.area is :page(number) and number > source { place.slot.area = :page(number - 1) }
    if @view.page > source { @view.page -= 1 }
  }

  // One page always remains. The step shows that a lone empty page holds just what no pages do, so
  // adding it keeps the other icons as they were.
  if arrangement.pages.is_empty() {
    arrangement.pages.push([])
    proof order.empty_page(arrangement.pages, 0, @draft.held)
  }

  @view.page = min(@view.page, arrangement.pages.size - 1)

  // This step keeps the proof quick.
  prove arrangement.groups_nothing_new(@draft.shown)

  // The last page's only item is back where it began if it's put on a new page.
  is_back = outcome is :inserted and place == @draft.origin and arrangement == @draft.start
  Drop { outcome: if is_back { :returned } else { outcome }, place, arrangement }
}

// Moves the gap to where the item lands.
fn Drag.settle(edit self) -> Outcome {
  claim if @draft.is_grouping() {
    (old @draft).is_grouping() or result is :made_folder | :joined_folder
  }

  claim if (old self).is_in_step()
      and @draft.start.fits(@draft.capacity)
      and result is :made_folder | :joined_folder {
    (old self).centered_item() is some(target)
      and @draft.shown.get(@draft.gap.slot) is some(made)
      and made.is_joining(target, @draft.held)
      and (result is :made_folder) == (target is :icon(_))
  }

  if @offer() is some(offer) {
    prove if @is_in_step() {
      @gesture.zone is :center(slot)
        and @draft.has_entered(slot.area)
        and @draft.offer_at(slot) == offer
    }

    prove if @is_in_step() and offer.place != @draft.origin {
      @centered_item() is some(target) and Item.folder(offer.folder).is_joining(target, @draft.held)
    }

    @draft.move_gap(offer.place)
    if offer.place == @draft.origin { return :returned }
    return if offer.folder.icons.size == 2 { :made_folder } else { :joined_folder }
  }

  area: Area = :page(@view.page)
  match @gesture.active_zone() {
    :center(slot) | :rim(slot) => @draft.push_aside(slot)
    :edge(_) => if not @has_turned {
      @draft.push_aside(Slot { area, index: nearest_index(@layout.page, @gesture.trail.point) })
    } else if not @draft.has_gap_in(area) {
      @draft.push_aside(Slot { area, index: @draft.capacity.page - 1 })
    }
    :outside => {}
  }

  if @draft.gap == @draft.origin { :returned } else { :inserted }
}

// The drop has put the held icon with this item, and its outcome says which kind that was.
pub spec fn Drop.has_grouped(self, target: Item, held: Item) -> Bool {
  @arrangement.get(@place.slot) is some(made)
    and made.is_joining(target, held)
    and @outcome == if target is :icon(_) { :made_folder } else { :joined_folder }
}

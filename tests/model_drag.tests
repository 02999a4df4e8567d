// A plain model of one drag. It works out every scene and the drop from the events alone, so it
// takes no answer from the board, and it calls none of the package's code.
import springboard {
  Area, Arrangement, Drop, Folder, FolderPreview, Held, Item, Layout, OpenFolder, Outcome, Place,
  Point, Rect, Scene, Slot, Tile, Timing,
}
import ./model { icons_in, items_in, marked, marker, place_of, replaced, tidied, without }
import ./model_changes { Request, granted, page_after, traced }
import ./model_pointer {
  Sample, Spot, area_rects, arrival, covers, exited_slot, is_beyond, nearest_slot, paused_on_rim,
  paused_over, rect_at, rects, rested_in_center, set_off_at, slot_of, slot_under, spot_at,
}

// What's on the screen, during a drag or between drags.
pub data Screen { layout: Layout, shown: Arrangement, page: Size, open_folder: Slot? }

pub fn Screen.tiles(self, area: Area) -> List<Tile> {
  items = items_in(@shown, area)
  tiles =
    List.filled_by(items.size, index => @tile(items[index], Place { slot: Slot { area, index } }))
  tiles.filter(tile => tile.item != marker)
}

fn Screen.tile(self, item: Item, place: Place) -> Tile {
  Tile { item, place, rect: rect_at(@layout, place) }
}

fn Screen.opened(self, slot: Slot) -> OpenFolder {
  :folder(folder) = items_in(@shown, slot.area)[slot.index] else panic("only a folder opens")
  tiles = List.filled_by(folder.icons.size, index => @tile(:icon(folder.icons[index]), Place {
    slot,
    in_folder: index,
  }))

  OpenFolder { slot, name: folder.name, tiles }
}

pub fn Screen.scene(self) -> Scene {
  Scene {
    page: @page,
    page_count: max(@shown.pages.size, @page + 1),
    tiles: @tiles(:page(@page)),
    dock: @tiles(:dock),
    open_folder: @open_folder.map(slot => @opened(slot)),
  }
}

// The screen after a request that's granted between drags.
pub fn Screen.after(self, request: Request) -> Screen {
  shown = granted(@shown, request, @layout)
  var screen = Screen {
    ..self,
    shown,
    page: page_after(@shown, request, @page).0,
    open_folder: none,
  }

  if @open_folder is some(slot)
      and traced(shown, items_in(@shown, slot.area)[slot.index]) is some((:folder(_), place)) {
    screen.open_folder = place.slot
  }

  screen
}

pub type ModelDrag {
  layout: Layout,
  timing: Timing,
  start: Arrangement,
  // The tile that was picked up.
  held: Tile,
  gap: Place,
  page: Size,
  open_folder: Slot?,
  path: List<Sample>,
  now: Duration,
  // How many times the page has turned since the pointer came to this edge.
  turns: Int = 0,
  // The page that was showing when it came, unless that has since been left or removed.
  page_on_arrival: Size?,
}

pub fn Screen.grab(self, timing: Timing, point: Point, time: Duration) -> ModelDrag? {
  held = match @open_folder {
    some(slot) => try @opened(slot).tiles.first_where(tile => covers(tile.rect, point))
    none => {
      slot = try slot_under(@layout, @page, point)
      try @tiles(slot.area).get(slot.index)
    }
  }

  ModelDrag {
    layout: @layout,
    timing,
    start: @shown,
    held,
    gap: held.place,
    page: @page,
    open_folder: @open_folder,
    path: [Sample { point, time, spot: :nothing }],
    now: time,
    page_on_arrival: @page,
  }
}

fn ModelDrag.spot(self) -> Spot { @path[@path.size - 1].spot }

fn ModelDrag.has_set_off(self) -> Bool { set_off_at(@path, @layout) is not none }

// What the pointer would be over at a point. A tremor doesn't reach behind an open folder.
fn ModelDrag.spot_for(self, point: Point) -> Spot {
  path = @path + [Sample { point, time: @now, spot: :nothing }]
  if @open_folder is not none and set_off_at(path, @layout) is none { return :nothing }
  spot_at(@layout, @page, @open_folder is not none, point)
}

pub fn ModelDrag.tick(edit self, time: Duration) {
  @now = max(@now, time)
  set_off = set_off_at(@path, @layout) else return
  if paused_on_rim(@path, @now, @timing, @layout) is some(slot) { @push(slot) }
  if rested_in_center(@path, @now, @timing) is some(slot) and @folder_at(slot) is none {
    @push(slot)
  }

  :edge(direction) = @spot() else return
  began = @path[max(arrival(@path), set_off)].time
  spare_pages = if @start.pages[@start.pages.size - 1].is_empty() { 0 } else { 1 }
  while began + @timing.turn_delay * (@turns + 1) <= @now {
    @turns += 1
    if 0 <= @page + direction < @start.pages.size + spare_pages {
      @page += direction
      @gap = @held.place
    }
  }
}

pub fn ModelDrag.move_to(edit self, point: Point, time: Duration) {
  @tick(time)
  if point == @path[@path.size - 1].point { return }
  spot = @spot_for(point)
  if spot != @spot() {
    @turns = 0
    @page_on_arrival = @page
  }

  @path.push(Sample { point, time: @now, spot, is_restart: not @has_set_off() })
  if not @has_set_off() { return }
  if spot is :in_folder(index) {
    @gap.in_folder = min(index, icons_in(@home()).size - 1)
    return
  }

  area: Area? = if spot is :edge(_) { :page(@page) } else { slot_of(spot)?.area }
  if @open_folder is not none or area != @gap.slot.area { @gap = @held.place }
  @open_folder = none
  if exited_slot(@path, @timing, @layout) is some(slot) and slot.area == area { @sweep(slot) }
  if slot_of(spot) is some(slot) and @folder_at(slot) is none { @sweep(slot) }
}

// Takes in a request that's granted, and returns false if nothing is left to hold.
pub fn ModelDrag.carry_on(edit self, request: Request) -> Bool {
  before = copy self
  @start = granted(@start, request, @layout)
  (item, place) = traced(@start, @held.item) else return false
  (page, is_same_page) = page_after(before.start, request, @page)
  @page_on_arrival = if is_same_page and @page == @page_on_arrival { page } else { none }
  @page = page
  @held = Tile { ..@held, item, place }
  @open_folder = if @open_folder is none or place.in_folder is none { none } else { place.slot }

  @gap = place
  if before.gap != before.held.place {
    if before.gap.in_folder is some(index) and @open_folder is not none {
      @gap.in_folder = min(index, icons_in(@home()).size - 1)
    }

    if before.has_gap_in(:dock) { @push(before.gap.slot) }
    if before.has_gap_in(:page(before.page)) and is_same_page {
      @push(Slot { ..before.gap.slot, area: :page(page) })
    }
  }

  // The pointer's whole stay is now over the page that's showing.
  point = @path[@path.size - 1].point
  spot = @spot_for(point)
  if slot_of(before.spot()) is not none {
    for edit sample in @path {
      if slot_of(sample.spot) is not none {
        sample.spot = spot_at(@layout, page, false, sample.point)
      }
    }
  }

  is_same = item == before.held.item and @under_pointer() == before.under_pointer()
  if spot != @spot() or (slot_of(spot) is not none and not is_same) {
    if spot != @spot() { @page_on_arrival = page }
    @path.push(Sample { point, time: @now, spot, is_restart: true })
  }

  true
}

// The item that's drawn in the slot under the pointer, or the marker if the gap is there.
fn ModelDrag.under_pointer(self) -> Item? {
  slot = try slot_of(@spot())
  items_in(@screen().shown, slot.area).get(slot.index)
}

// Pushes a slot only if it's level with the gap, and the pointer is beyond the center of each item
// that would move and offers a folder.
fn ModelDrag.sweep(edit self, slot: Slot) {
  is_level = rect_at(@layout, @gap).top == rect_at(@layout, Place { slot }).top
  if not (@has_gap_in(slot.area) and is_level) { return }
  var pushed = copy self
  pushed.push(slot)
  (after, point) = (pushed.screen().tiles(slot.area), @path[@path.size - 1].point)
  for tile in @screen().tiles(slot.area) {
    if after.has(tile) or @folder_at(tile.place.slot) is none { continue }
    if not is_beyond(@layout, tile.rect, rect_at(@layout, @gap), point) { return }
  }

  @gap = pushed.gap
}

// Puts the gap in a slot, or as near to it as the other items reach.
fn ModelDrag.push(edit self, slot: Slot) {
  others = items_in(without(@start, @held.item), slot.area).size
  if slot.area is :dock and others == area_rects(@layout, :dock).size { return }
  @gap = Place { slot: Slot { ..slot, index: min(slot.index, others) } }
}

fn ModelDrag.has_gap_in(self, area: Area) -> Bool {
  @gap.in_folder is none and @gap.slot.area == area
}

// What the held item's slot had in it at the start.
fn ModelDrag.home(self) -> Item {
  items_in(@start, @held.place.slot.area)[@held.place.slot.index]
}

fn ModelDrag.is_home(self, item: Item) -> Bool { icons_in(@home()).has(icons_in(item)[0]) }

pub fn ModelDrag.screen(self) -> Screen {
  shown = if @gap.in_folder is none {
    marked(@start, @held.item, @gap, rects(@layout.page).size)
  } else if @open_folder is none {
    without(@start, @held.item)
  } else {
    @reordered()
  }

  Screen { layout: @layout, shown, page: @page, open_folder: @open_folder }
}

// The arrangement with the held icon in the gap, when that's in its own folder.
fn ModelDrag.reordered(self) -> Arrangement {
  (:folder(folder), :icon(held), some(index)) =
    (@home(), @held.item, @gap.in_folder) else panic("the gap isn't in a folder")
  others = folder.icons.filter(icon => icon != held)
  icons = others[..index] + [held] + others[index..]
  replaced(@start, @home(), [:folder(Folder { ..folder, icons })])
}

fn ModelDrag.shown_at(self, slot: Slot) -> Item? {
  @screen().tiles(slot.area).first_where(tile => tile.place.slot == slot)?.item
}

// What a pause over a slot would make.
fn ModelDrag.folder_at(self, slot: Slot) -> Folder? {
  :icon(held) = @held.item else return none
  target = try @shown_at(slot)
  if @is_home(target) and @home() is :folder(folder) { return folder }
  if icons_in(target).size >= rects(@layout.folder).size { return none }
  Folder {
    name: if target is :folder(folder) { folder.name } else { "" },
    icons: icons_in(target) + [held],
  }
}

fn ModelDrag.folder_preview(self) -> FolderPreview? {
  if not @has_set_off() { return none }
  slot = try paused_over(@path, @now, @timing)
  FolderPreview { folder: try @folder_at(slot), rect: rect_at(@layout, Place { slot }) }
}

pub fn ModelDrag.scene(self) -> Scene {
  var scene = @screen().scene(), rect = @held.rect
  rect.left += @path[@path.size - 1].point.x - @path[0].point.x
  rect.top += @path[@path.size - 1].point.y - @path[0].point.y
  if edit scene.open_folder is some(open) { open.tiles.retain(tile => tile.item != @held.item) }

  is_gap_showing = @open_folder is not none or @has_gap_in(:dock) or @has_gap_in(:page(@page))
  gap: Rect? = if is_gap_showing { rect_at(@layout, @gap) } else { none }
  Scene { ..scene, held: Held { item: @held.item, rect, gap }, folder_preview: @folder_preview() }
}

// Returns the drop, and what's on the screen after it.
pub fn ModelDrag.drop(edit self, point: Point, time: Duration) -> (Drop, Screen) {
  @move_to(point, time)
  (outcome, landed) = @land()
  shown = tidied(landed, @start)
  emptied = landed.pages.size - shown.pages.size
  is_emptied_earlier = @held.place.slot.area is :page(source) and source < @page
  page = min(@page - if is_emptied_earlier { emptied } else { 0 }, shown.pages.size - 1)
  (
    Drop { outcome, place: place_of(shown, @held.item), arrangement: shown },
    Screen { layout: @layout, shown, page, open_folder: @open_folder },
  )
}

fn ModelDrag.land(edit self) -> (Outcome, Arrangement) {
  if not @has_set_off() { return (:returned, @start) }
  if paused_over(@path, @now, @timing) is some(slot)
      and @shown_at(slot) is some(target)
      and @folder_at(slot) is some(folder) {
    if @is_home(target) { return (:returned, @start) }
    outcome: Outcome = if target is :icon(_) { :made_folder } else { :joined_folder }
    return (outcome, replaced(without(@start, @held.item), target, [:folder(folder)]))
  }

  if slot_of(@spot()) is some(slot) { @push(slot) }
  if @spot() is :edge(_) and @page == @page_on_arrival {
    @push(nearest_slot(@layout, @page, @path[@path.size - 1].point))
  } else if @spot() is :edge(_) and not @has_gap_in(:page(@page)) {
    @push(Slot { area: :page(@page), index: rects(@layout.page).size - 1 })
  }

  if @gap == @held.place { return (:returned, @start) }
  landed = replaced(@screen().shown, marker, [@held.item])
  (if tidied(landed, @start) == @start { :returned } else { :inserted }, landed)
}

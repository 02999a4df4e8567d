// A short way to write an arrangement in a test. In "a b+c | d / e", the first page has the icon a
// and a folder of b and c, the second page has d, and the dock has e. "Work:b+c" names the folder.
import ./arrangement { Arrangement, Folder, Item, Place, Slot }

pub fn arranged(text: Str) -> Arrangement {
  (pages, dock) = text.cut('/')
  Arrangement { pages: pages.split('|').map(page => items_of(page)), dock: items_of(dock else "") }
}

fn items_of(text: Str) -> List<Item> { text.words().map(word => item_of(word)) }

fn item_of(word: Str) -> Item {
  match word.cut(':') {
    (name, some(icons)) => :folder(Folder { name, icons: icons_of(icons) })
    _ if word.has('+') => :folder(Folder { icons: icons_of(word) })
    else => :icon(word)
  }
}

fn icons_of(text: Str) -> List<Text> { listed(text.replace("+", " ")) }

pub fn listed(text: Str) -> List<Text> { text.words().map(icon => "{icon}") }

pub fn on_page(number: Size, index: Size, in_folder: Size? = none) -> Place {
  Place { slot: Slot { area: :page(number), index }, in_folder }
}

pub fn in_dock(index: Size, in_folder: Size? = none) -> Place {
  Place { slot: Slot { area: :dock, index }, in_folder }
}

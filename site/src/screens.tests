// Windows of different sizes, and what shows in them, for the page tests to share.
import test_tabs { BoundingBox, BrowserTab, open_blank_tab }
import ./saved_text { games_key }

// A desk's window has scroll bars, which take some of its room.
pub data Screen { width: Int, height: Int, is_touch: Bool = true }

// `desk` is the window that `open_tab` gives.
pub const desk = Screen { width: 1280, height: 800, is_touch: false }
pub const phone = Screen { width: 390, height: 800 }

// Opens a machine on this screen. `saved` is the text of the saved games, which an old version or a
// person could have written.
pub fn Screen.open(self, address: Str, saved: Str? = none, key: Str = games_key) -> BrowserTab {
  tab = open_blank_tab()
  if @is_touch { tab.add_touch_screen() }
  tab.resize(@width, @height)
  tab.store(:local, key, saved)
  tab.visit(address)
  tab
}

pub fn Screen.box(self) -> BoundingBox {
  BoundingBox { x: 0.0, y: 0.0, width: F64(@width), height: F64(@height) }
}

// The browser scrolls by whole pixels, so an edge can be out by half of one.
pub fn is_within(inner: BoundingBox, outer: BoundingBox) -> Bool {
  inner.x >= outer.x - 0.5
    and inner.y >= outer.y - 0.5
    and inner.x + inner.width <= outer.x + outer.width + 0.5
    and inner.y + inner.height <= outer.y + outer.height + 0.5
}

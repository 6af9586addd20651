// Windows of different sizes, and what shows in them, for the page tests to share.
import test_tabs { BoundingBox, BrowserTab, open_blank_tab }
import ./player { games_key }

// A desk's window has scroll bars, which take some of its room.
pub data Screen { width: Int, height: Int, is_touch: Bool = true }

// Opens a machine on this screen, with `saved` as the text of the saved games.
pub fn Screen.open(self, address: Str, saved: Str? = none) -> BrowserTab {
  tab = open_blank_tab()
  if @is_touch { tab.add_touch_screen() }
  tab.resize(@width, @height)
  tab.store(:local, games_key, saved)
  tab.visit(address)
  tab
}

pub fn Screen.box(self) -> BoundingBox {
  BoundingBox { x: 0.0, y: 0.0, width: F64(@width), height: F64(@height) }
}

// The browser scrolls by whole pixels, so an edge can be out by half of one.
pub fn is_within(inner: BoundingBox, outer: BoundingBox) -> Bool {
  inner.x >= outer.x - 0.5
    and inner.y >= outer.y - 0.5
    and inner.x + inner.width <= outer.x + outer.width + 0.5
    and inner.y + inner.height <= outer.y + outer.height + 0.5
}

// Opens the page in a window of a given size.
import test_tabs { BoundingBox, BrowserTab, open_tab, wait }

pub data Screen { width: Int, height: Int }

pub const desktop = Screen { width: 1280, height: 800 }
pub const large_phone = Screen { width: 390, height: 750 }
pub const small_phone = Screen { width: 360, height: 740 }

// This waits until the case is ready to play.
pub fn Screen.open(self, id: Str) -> BrowserTab {
  tab = @start_loading(id)
  wait(1s)
  tab
}

pub fn Screen.start_loading(self, id: Str) -> BrowserTab {
  tab = open_tab("/?case={id}")
  tab.resize(@width, @height)
  tab
}

pub fn Screen.shows(self, box: BoundingBox) -> Bool {
  box.y >= 0.0 and box.y + box.height <= F64(@height)
}

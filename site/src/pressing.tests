// Ways for the page tests to press a place on the screen, whatever has come to be there.
import test_tabs { BrowserTab, css, open_blank_tab, wait }

// A window that's under 800 pixels wide is a touch screen.
pub data Screen { tab: BrowserTab, is_touch: Bool }

pub fn open_screen(width: Int, height: Int) -> Screen {
  screen = Screen { tab: open_blank_tab(), is_touch: width < 800 }
  if screen.is_touch { screen.tab.add_touch_screen() }
  screen.tab.resize(width, height)
  screen.tab.visit("/")
  screen
}

// In pixels, from the window's top left corner.
pub data Spot { x: F64, y: F64 }

// Scrolls the target into sight, and gives the spot that's `below` pixels under its middle.
pub fn Screen.spot_on(self, target: Str, below: F64 = 0.0) -> Spot {
  @tab.hover(target)
  box = @tab.bounding_box(target)
  Spot { x: box.x + box.width / 2.0, y: box.y + box.height / 2.0 + below }
}

pub fn Screen.press(self, spot: Spot, times: Int = 1, apart: Duration = 600ms) {
  page = css("html")
  for _ in 0..times {
    y = spot.y - @tab.bounding_box(page).y
    if @is_touch {
      @tab.finger_down(page, spot.x, y)
      @tab.finger_up()
    } else {
      @tab.point_at(page, spot.x, y)
      @tab.pointer_down()
      @tab.pointer_up()
    }

    wait(apart)
  }
}

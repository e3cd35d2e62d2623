// Ways for the page tests to press a place on the screen, whatever has come to be there.
import test_tabs { BrowserTab, css, open_blank_tab, wait }

// A window that's under 800 pixels wide is a touch screen.
pub data Screen { tab: BrowserTab, is_touch: Bool }

pub fn open_screen(width: Int, height: Int) -> Screen {
  screen = Screen { tab: open_blank_tab(), is_touch: width < 800 }
  if screen.is_touch { screen.tab.add_touch_screen() }
  screen.tab.resize(width, height)
  screen.tab.visit("/")
  screen
}

pub fn Screen.press_at(self, target: Str, x: F64, y: F64) {
  if @is_touch {
    @tab.finger_down(target, x, y)
    @tab.finger_up()
  } else {
    @tab.point_at(target, x, y)
    @tab.pointer_down()
    @tab.pointer_up()
  }
}

// Presses the spot that's `below` pixels under a button's middle, and then the same spot again.
// A step scrolls to a target that isn't wholly in sight, so the spot is reached through `around`,
// which selects a small part of the page that has the button in it.
pub fn Screen.press_spot(
  self,
  button: Str,
  around: Str,
  times: Int = 2,
  apart: Duration = 600ms,
  below: F64 = 0.0,
) {
  part = css(around)
  @tab.hover(part)
  box = @tab.bounding_box(button)
  (x, y) = (box.x + box.width / 2.0, box.y + box.height / 2.0 + below)
  for _ in 0..times {
    origin = @tab.bounding_box(part)
    @press_at(part, x - origin.x, y - origin.y)
    wait(apart)
  }
}

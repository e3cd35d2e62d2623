// Ways for the page tests to press a place on the screen, whatever has come to be there.
import test_tabs { BrowserTab, css, open_blank_tab, wait }

// A window that's under 800 pixels wide is a touch screen.
pub data Screen { tab: BrowserTab, is_touch: Bool }

pub fn open_screen(width: Int, height: Int) -> Screen {
  screen = Screen { tab: open_blank_tab(), is_touch: width < 800 }
  if screen.is_touch { screen.tab.add_touch_screen() }
  screen.tab.resize(width, height)
  screen.tab.visit("/")
  screen
}

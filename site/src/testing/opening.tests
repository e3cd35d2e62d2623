// Ways for the page tests to open the page.
import test_tabs { BrowserTab, open_blank_tab }
import ../rules/plan { Plan }
import ./pressing { Screen }
import ./stored { store_plan }

pub fn open_plan(plan: Plan, pinned: Plan? = none) -> BrowserTab {
  tab = open_blank_tab()
  store_plan(tab, :latest, plan)
  store_plan(tab, :pin, pinned)
  tab.visit("/")
  tab
}

// A window that's under 800 pixels wide is a touch screen, unless the test says otherwise.
pub fn open_screen(width: Int, height: Int, is_touch: Bool? = none) -> Screen {
  screen = Screen { tab: open_blank_tab(), is_touch: is_touch else (width < 800) }
  if screen.is_touch { screen.tab.add_touch_screen() }
  screen.tab.resize(width, height)
  screen.tab.visit("/")
  screen
}

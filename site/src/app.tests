import test_tabs { css, open_tab }
import ./testing/pressing { enter }
import ./testing/reading { plate_totals, total_of }

with test_tabs

const title = "When the Free Days End"

test "the plates still agree after random use, and the tab keeps its title throughout" {
  set_time_limit(120s)
  tab = open_tab("/")
  always(() => tab.title() == title, () => tab.run_random_steps(40))
  tab.press_in("Day of the bill", "end")
  expect plate_totals(tab) == List.filled(3, total_of(tab))
}

test "the page fits a phone, a tablet and a desk, even with a bill in the millions" {
  set_time_limit(120s)
  tab = open_tab("/")
  tab.click("Pin this plan")
  enter(tab, "Containers", "40")
  enter(tab, "Trucks", "1")
  enter(tab, "Demurrage, last band: daily rate", "9999.99")
  for width in [360, 768, 920, 1280] {
    tab.resize(width, 800)
    expect (width, tab.overflows_horizontally(css("html"))) == (width, false)
  }
}

test "the tab has the page's own title" {
  tab = open_tab("/")
  expect tab.title() == title
  enter(tab, "Share waived", "40")
  expect tab.title() == title
  tab.click("Find a cheaper booking")
  expect tab.title() == title
  tab.reload()
  expect tab.title() == title
}

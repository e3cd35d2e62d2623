import test_tabs { css, open_tab }
import ./testing/reading { text_of }

test "the notes' example of five free days from a Friday is what the page charges" with test_tabs {
  tab = open_tab("/")
  expect tab.has_text(css("ol"), "a box that’s collected on the Wednesday pays for one day")
  expect text_of(tab, "#timetable tbody tr:nth-child(7) > :nth-child(2)") == "Wed 17 Mar"
  tab.click(css("[data-box='7']"))
  expect tab.has_text(css("#ribbons .caption"), "Terminal: 5 days free, 1 at $120.00.")
}

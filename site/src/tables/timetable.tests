import test_tabs { css, open_tab }
import ../testing/pressing { enter }

with test_tabs

test "the timetable has each box's dates and charges" {
  tab = open_tab("/")
  enter(tab, "Trucks", "3")
  cells = tab.texts(css("#timetable tbody tr:not([aria-hidden]) > *"))
  expect cells.size == 14 * 8
  expect cells[80..88].join(" | ")
    == "11 | Wed 17 Mar | Fri 19 Mar | Mon 22 Mar | $120.00 | $150.00 | $45.00 | $315.00"
}

test "the largest batch is listed in full" {
  tab = open_tab("/")
  enter(tab, "Containers", "40")
  expect tab.count(css("#timetable tbody tr:not([aria-hidden])")) == 40
}

test "a second press on a heading puts the dearest boxes first" {
  tab = open_tab("/")
  tab.click("4 trucks")
  for _ in 0..2 { tab.click(css("#timetable th button", text: "Box’s total")) }
  cells = tab.texts(css("#timetable tbody tr:not([aria-hidden]) > :is(:first-child, :last-child)"))
  expect cells[..4] == ["13", "$457.50", "14", "$457.50"]
  expect cells[24..] == ["1", "$0.00", "2", "$0.00"]
}

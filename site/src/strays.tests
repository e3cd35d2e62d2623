// A scroll, a pinch or an entry that's turned down is no change, and so loses nothing.
import test_tabs { BrowserTab, css, open_tab }
import ./pressing { open_screen }
import ./reading { enter, total_of }

with test_tabs

const plot = "Days of delay"

fn pinch(tab: BrowserTab) {
  tab.finger_down(plot, 130.0, 100.0)
  tab.finger_down(plot, 170.0, 100.0, finger: 2)
  tab.finger_move(plot, 174.0, 100.0, finger: 2)
  tab.finger_move(plot, 260.0, 100.0, finger: 2)
  tab.finger_up(finger: 2)
  tab.finger_up()
}

fn scroll_with_a_slip(tab: BrowserTab) {
  tab.finger_down(plot, 150.0, 150.0)
  tab.finger_move(plot, 152.0, 150.0)
  tab.finger_move(plot, 152.0, 30.0)
  tab.finger_up()
}

// Types into "Ship due" a key at a time, from the month on.
fn key_in_date(tab: BrowserTab, digits: Str) {
  tab.focus("Containers")
  tab.focus("Ship due")
  for digit in digits.chars { tab.press("{digit}") }
}

test "a pinch or a scroll on Plate III leaves Undo, and a tap on another day ends it" {
  set_time_limit(120s)
  tab = open_screen(390, 844).tab
  enter(tab, "Trucks on Mon 15 Mar", "5")
  enter(tab, "Trucks on Wed 17 Mar", "1")
  tab.tap("Clear all dates")
  pinch(tab)
  scroll_with_a_slip(tab)
  expect tab.value("Days the ship is late") == "4" and total_of(tab) == "$5,075.00"
  expect tab.is_visible("Undo")
  tab.tap("Undo")
  expect total_of(tab) == "$4,370.00"
  tab.tap("Clear all dates")
  tab.finger_down(plot, tab.bounding_box(plot).width * 17.5 / 29.0, 100.0)
  tab.finger_up()
  expect total_of(tab) == "$9,675.00" and not tab.is_visible("Undo")
}

test "a pinch or a scroll on Plate III leaves the plan that another tab saved" {
  set_time_limit(120s)
  (first, second) = (open_screen(390, 844).tab, open_tab("/"))
  enter(second, "A truck’s round trip", "333")
  second.close()
  pinch(first)
  scroll_with_a_slip(first)
  expect first.is_visible("Use that plan instead")
  third = open_tab("/")
  expect third.value("A truck’s round trip") == "333.00" and total_of(third) == "$8,643.00"
}

test "a date that's turned down leaves Undo" {
  set_time_limit(120s)
  tab = open_tab("/")
  tab.click("Find a cheaper booking")
  expect total_of(tab) == "$3,925.00"
  key_in_date(tab, "040527")
  tab.press("enter")
  expect tab.value("Ship due") == "2027-03-08"
  expect tab.is_visible("Give a whole date, in the years 2000 to 2099.")
  expect tab.is_visible("Undo")
  tab.click("Undo")
  expect total_of(tab) == "$5,075.00" and tab.count(css("#order .own, #unused li")) == 0
}

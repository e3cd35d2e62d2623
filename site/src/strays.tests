// A scroll, a pinch or an entry that's turned down is no change, and so loses nothing.
import random
import test_tabs { BrowserTab, css, open_tab }
import ./rules/plan { Plan, sample }
import ./testing/opening { open_screen }
import ./testing/pressing { enter, pinch, plot, x_of }
import ./testing/reading { total_of }
import ./testing/stored { Slot, store_plan, stored_text }

with test_tabs

fn scroll_with_a_slip(tab: BrowserTab) {
  tab.finger_down(plot, 150.0, 150.0)
  tab.finger_move(plot, 152.0, 150.0)
  tab.finger_move(plot, 152.0, 30.0)
  tab.finger_up()
}

// Types into "Ship due" a key at a time, from the month on.
fn key_in_date(tab: BrowserTab, digits: Str) {
  tab.focus("Containers")
  tab.focus("Ship due")
  for digit in digits.chars { tab.press("{digit}") }
}

test "a pinch or a scroll on Plate III leaves Undo, and a tap on another day ends it" {
  set_time_limit(120s)
  tab = open_screen(390, 844).tab
  enter(tab, "Trucks on Mon 15 Mar", "5")
  enter(tab, "Trucks on Wed 17 Mar", "1")
  tab.tap("Clear all dates")
  pinch(tab, [4.0, 90.0])
  scroll_with_a_slip(tab)
  expect tab.value("Days the ship is late") == "4" and total_of(tab) == "$5,075.00"
  expect tab.is_visible("Undo")
  tab.tap("Undo")
  expect total_of(tab) == "$4,370.00"
  tab.tap("Clear all dates")
  tab.finger_down(plot, x_of(tab, 17), 100.0)
  tab.finger_up()
  expect total_of(tab) == "$9,675.00" and not tab.is_visible("Undo")
}

test "a pinch or a scroll on Plate III leaves the plan that another tab saved" {
  set_time_limit(120s)
  (first, second) = (open_screen(390, 844).tab, open_tab("/"))
  enter(second, "A truck’s round trip", "333")
  second.close()
  pinch(first, [4.0, 90.0])
  scroll_with_a_slip(first)
  expect first.is_visible("Use that plan instead")
  third = open_tab("/")
  expect third.value("A truck’s round trip") == "333.00" and total_of(third) == "$8,643.00"
}

test "a date that's turned down leaves Undo" {
  set_time_limit(120s)
  tab = open_tab("/")
  tab.click("Find a cheaper booking")
  expect total_of(tab) == "$3,925.00"
  key_in_date(tab, "040527")
  tab.press("enter")
  expect tab.value("Ship due") == "2027-03-08"
  expect tab.is_visible("Give a whole date, in the years 2000 to 2099.")
  expect tab.is_visible("Undo")
  tab.click("Undo")
  expect total_of(tab) == "$5,075.00" and tab.count(css("#order .own, #unused li")) == 0
}

// A page with all that there is to lose: a pin, an Undo, and a plan that another tab has saved.
fn open_with_much_to_lose() -> BrowserTab {
  tab = open_screen(390, 844).tab
  tab.tap("Pin this plan")
  tab.tap("Find a cheaper booking")
  store_plan(tab, :latest, Plan { ..sample, trip_rate: 333_00 })
  expect tab.is_visible("Undo") and tab.is_visible("Use that plan instead")
  tab
}

fn what_she_has(tab: BrowserTab) -> (Text, Bool, List<Text?>) {
  (total_of(tab), tab.is_visible("Undo"), Slot.all.map(slot => stored_text(tab, slot)))
}

// What becomes of a finger that's put down on Plate III.
type Gesture = scroll | interrupted | drag_and_return | pinch_on_the_plate | pinch_from_beside

test "no gesture loses anything, unless it's one finger that's lifted on another day" {
  set_time_limit(120s)
  var rng = random.new(each(0..2))
  tab = open_with_much_to_lose()
  before = what_she_has(tab)
  width = tab.bounding_box(plot).width
  own_day = x_of(tab, 4)
  for gesture in Gesture.all[..] + Gesture.all {
    x = 20.0 + rng.float() * (width - 40.0)
    slip = [-30.0, -2.0, 0.0, 2.0, 9.0, 30.0][rng.below(6)]
    tab.finger_down(plot, x, 100.0)
    match gesture {
      // A longer slip than this would make it a drag.
      :scroll => {
        tab.finger_move(plot, x + slip.clamp(-9.0, 9.0), 100.0)
        tab.finger_move(plot, x, 20.0)
      }
      :interrupted => tab.finger_move(plot, x + slip, 100.0)
      :drag_and_return => {
        for to in [0.0, width - 1.0, own_day] { tab.finger_move(plot, to, 100.0) }
      }
      // The second finger may or may not move, and so zoom the browser.
      :pinch_on_the_plate | :pinch_from_beside => {
        other = if gesture == :pinch_on_the_plate { plot } else { css("#delays .caption") }
        tab.finger_move(plot, x + slip, 100.0)
        tab.finger_down(other, 150.0, 10.0, finger: 2)
        tab.finger_move(other, 150.0 + F64(rng.below(2)) * 90.0, 10.0, finger: 2)
        tab.finger_up(finger: 2)
      }
    }

    if gesture == :interrupted { tab.cancel_touch() } else { tab.finger_up() }
    expect (gesture, slip, what_she_has(tab)) == (gesture, slip, before)
  }
}

test "no entry that's turned down loses anything, whatever it passes through" {
  set_time_limit(120s)
  tab = open_with_much_to_lose()
  before = what_she_has(tab)

  // There's one field of each kind, and each entry is good until its last keys.
  entries: List<(Text, Text)> = [
    ("Days the ship is late", "177"),
    ("Trucks on Mon 15 Mar", "33"),
    ("Detention, first band: days", "1000"),
    ("A truck’s round trip", "12.345"),
    ("Share waived", "400"),
    ("Ship due", "040527"),
    ("Ship due", "0431"),
    ("Ship due", "12012100"),
  ]
  ending = each("enter", "tab")
  for (field, text) in entries {
    if field == "Ship due" { key_in_date(tab, text) } else { tab.type(field, text) }
    tab.press(ending)
    tab.focus("Containers")
    expect (field, text, what_she_has(tab)) == (field, text, before)
  }
}

test "a drag to another day, or a date that's accepted, is still a change" {
  set_time_limit(120s)
  tab = open_with_much_to_lose()
  if each("drag", "date") == "drag" {
    tab.finger_down(plot, 40.0, 100.0)
    tab.finger_move(plot, 200.0, 100.0)
    tab.finger_up()
  } else {
    key_in_date(tab, "04052027")
    tab.press("enter")
  }

  expect total_of(tab) != "$3,925.00" and not tab.is_visible("Undo")
  expect total_of(open_tab("/")) == total_of(tab)
}

test "a date that's still in its field is saved as she leaves the page" {
  tab = open_tab("/")
  tab.type("Ship due", "2027-05-03")
  if each("reload", "hide") == "reload" { tab.reload() } else { tab.hide() }
  expect open_tab("/").value("Ship due") == "2027-05-03"
}

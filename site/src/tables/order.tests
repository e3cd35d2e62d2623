import test_tabs { BrowserTab, css, open_tab }
import ../rules/trials { extreme_plan, march, six_on_tuesday }
import ../testing/opening { open_plan, open_screen }
import ../testing/pressing { enter }
import ../testing/reading { plate_totals, text_of, total_of }

with test_tabs

fn days_of(tab: BrowserTab) -> List<Text> {
  tab.texts(css("#order tbody tr:not([aria-hidden]) > :first-child"))
}

test "a date is booked in its row, which is marked and no longer follows Trucks" {
  tab = open_tab("/")
  expect days_of(tab).join(", ").replace(" Mar", "")
    == "Fri 12, Mon 15, Tue 16, Wed 17, Thu 18, Fri 19, Mon 22, Tue 23"
  enter(tab, "Trucks on Tue 16 Mar", "6")
  expect plate_totals(tab) == List.filled(3, "$3,925.00")
  expect text_of(tab, "#order .own") == "Tue 16 Mar" and tab.is_focused("Trucks on Tue 16 Mar")
  tab.click("Trucks: one more")
  expect tab.value("Trucks on Mon 15 Mar") == "3" and tab.value("Trucks on Tue 16 Mar") == "6"
  expect text_of(tab, "#order .running-total") == "This plan costs $4,242.50"
}

test "a small yard leaves booked trucks idle" {
  tab = open_plan(six_on_tuesday())
  enter(tab, "Places in the yard", "1")
  expect total_of(tab) == "$4,532.50" and tab.value("Trucks on Tue 16 Mar") == "6"
  expect text_of(tab, "#order tr:has(.own) > :not(:has(input))") == "Tue 16 Mar | 3 | 2 | 3"
}

test "a day can have no trucks, and is then neither closed nor lost" {
  tab = open_tab("/")
  enter(tab, "Trucks on Mon 15 Mar", "0")
  expect total_of(tab) == "$7,485.00" and days_of(tab).last() == "Wed 24 Mar"
  expect text_of(tab, "#order tr:has(.own) > :not(:has(input))") == "Mon 15 Mar | 0 | 0 | 0"
  expect tab.texts(css("#timetable tbody tr > :nth-child(4)"))[..2] == ["Tue 16 Mar", "Tue 16 Mar"]
  expect tab.has_text(css("#delays .caption"), "closed days swallow 2 of")
  expect tab.count(css("#ribbons .drawing .closed-day")) == 4
}

test "an entry that isn't from 0 to 8 trucks is turned down" {
  tab = open_tab("/")
  enter(tab, "Trucks on Mon 15 Mar", each("9", "-1", "1.5", ""))
  tab.focus("Containers")
  expect tab.value("Trucks on Mon 15 Mar") == "2" and total_of(tab) == "$5,075.00"
  expect tab.count(css("#order .own")) == 0
}

test "one date can be cleared, or all of them with an Undo" {
  tab = open_plan(six_on_tuesday().with_booking(march(15), 0).with_booking(march(1), 3))
  tab.click("Clear Mon 15 Mar 2027")
  expect total_of(tab) == "$3,925.00" and text_of(tab, "#order .own") == "Tue 16 Mar"
  tab.click("Clear all dates")
  expect total_of(tab) == "$5,075.00" and tab.count(css("#order .own, #unused li")) == 0
  expect tab.is_disabled("Clear all dates")
  tab.click("Undo")
  expect total_of(tab) == "$3,925.00" and tab.count(css("#order .own, #unused li")) == 2
}

test "a booking that the ship misses is kept, and listed as unused" {
  tab = open_plan(six_on_tuesday())
  for (delay, total) in [(0, "$3,585.00"), (5, "$4,405.00"), (8, "$4,255.00"), (9, "$4,605.00")] {
    expect tab.count(css("#unused li")) == 0
    enter(tab, "Days the ship is late", "{delay}")
    expect plate_totals(tab) == List<Text>.filled(3, total)
  }

  expect text_of(tab, "#unused li") == "Unused: 6 trucks on Tue 16 Mar 2027, before discharge."
  enter(tab, "Days the ship is late", "4")
  expect total_of(tab) == "$3,925.00" and tab.count(css("#unused li")) == 0
}

test "a booking does nothing while its date is closed" {
  tab = open_plan(six_on_tuesday())
  tab.type("Another date when the warehouse is closed", "2027-03-16")
  tab.click("Close the warehouse on this date")
  expect total_of(tab) == "$7,335.00" and not days_of(tab).has("Tue 16 Mar")
  expect text_of(tab, "#unused li") == "Unused: 6 trucks on Tue 16 Mar 2027, a closed day."
  tab.click("Reopen the warehouse on Tue 16 Mar 2027")
  expect total_of(tab) == "$3,925.00" and days_of(tab).has("Tue 16 Mar")
}

test "unused bookings are listed by date, and each can be cleared" {
  tab = open_plan(six_on_tuesday().with_booking(march(24), 1).with_booking(march(11), 0))
  late = "Unused: 1 truck on Wed 24 Mar 2027, after the last return."
  expect tab.texts(css("#unused li"))
    == ["Unused: 0 trucks on Thu 11 Mar 2027, before discharge.", late]
  tab.click("Clear Thu 11 Mar 2027")
  expect tab.texts(css("#unused li")) == ["Cleared: Thu 11 Mar 2027.", late]
  expect total_of(tab) == "$3,925.00"
}

test "the copied order has the trucks that will run, and no prices" {
  tab = open_plan(Plan { ..six_on_tuesday(), yard_places: 1 })
  tab.click("Copy the order")
  expect tab.is_visible("The order is copied.")
  expect tab.copied() == """
    Fri 12 Mar 2027: 2 trucks, 2 full out, 0 empty back
    Mon 15 Mar 2027: 2 trucks, 2 full out, 2 empty back
    Tue 16 Mar 2027: 3 trucks, 3 full out, 2 empty back
    Wed 17 Mar 2027: 2 trucks, 2 full out, 2 empty back
    Thu 18 Mar 2027: 2 trucks, 2 full out, 2 empty back
    Fri 19 Mar 2027: 2 trucks, 2 full out, 2 empty back
    Mon 22 Mar 2027: 2 trucks, 1 full out, 2 empty back
    Tue 23 Mar 2027: 2 trucks, 0 full out, 2 empty back
    """
}

test "the copied order leaves out a day with no trips" {
  tab = open_plan(Plan { ..six_on_tuesday(), boxes: 1 })

  // The entry is still in its field when the button is pressed.
  tab.type("Trucks on Mon 15 Mar", "0")
  tab.click("Copy the order")
  expect tab.copied() == """
    Fri 12 Mar 2027: 1 truck, 1 full out, 0 empty back
    Tue 16 Mar 2027: 1 truck, 0 full out, 1 empty back
    """
}

test "a row can be booked even after the last year in which a ship can be due" {
  set_time_limit(120s)
  tab = open_plan(extreme_plan())
  last = days_of(tab)[40]
  enter(tab, "Trucks on {last}", "0")
  tab.reload()
  expect text_of(tab, "#order .own") == last and days_of(tab).size == 42
}

test "the total is in sight from every row of a long order, on a phone and on a desk" {
  set_time_limit(120s)
  tab = open_screen(each(360, 1280), 640, is_touch: true).tab
  enter(tab, "Containers", "40")
  days = days_of(tab)
  for day in [days[0], days[20], days[10], days[9], days[1]] {
    enter(tab, "Trucks on {day}", "3")
    (total, field) =
      (tab.bounding_box(css("#order .running-total")), tab.bounding_box("Trucks on {day}"))
    expect 0.0 <= total.y and total.y + total.height <= field.y < 640.0
  }

  expect not tab.overflows_horizontally(css("#order .days"))
}

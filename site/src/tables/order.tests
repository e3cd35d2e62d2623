import test_tabs { BrowserTab, css, open_blank_tab, open_tab }
import ../figures { open_plan }
import ../reading { enter, plate_totals, text_of, total_of }
import ../rules/trials { extreme_plan, six_on_tuesday }

with test_tabs

fn days_of(tab: BrowserTab) -> List<Text> {
  tab.texts(css("#order tbody tr:not([aria-hidden]) > :first-child"))
}

test "a date is booked in its row, which is marked and no longer follows Trucks" {
  tab = open_tab("/")
  expect days_of(tab).join(", ").replace(" Mar", "")
    == "Fri 12, Mon 15, Tue 16, Wed 17, Thu 18, Fri 19, Mon 22, Tue 23"
  enter(tab, "Trucks on Tue 16 Mar", "6")
  expect plate_totals(tab) == List.filled(3, "$3,925.00")
  expect text_of(tab, "#order .own") == "Tue 16 Mar" and tab.is_focused("Trucks on Tue 16 Mar")
  tab.click("Trucks: one more")
  expect tab.value("Trucks on Mon 15 Mar") == "3" and tab.value("Trucks on Tue 16 Mar") == "6"
  expect text_of(tab, "#order .running-total") == "This plan costs $4,242.50"
}

test "a small yard leaves booked trucks idle" {
  tab = open_plan(six_on_tuesday())
  enter(tab, "Places in the yard", "1")
  expect total_of(tab) == "$4,532.50" and tab.value("Trucks on Tue 16 Mar") == "6"
  expect text_of(tab, "#order tr:has(.own) > :not(:has(input))") == "Tue 16 Mar | 3 | 2 | 3"
}

test "a day can have no trucks, and is then neither closed nor lost" {
  tab = open_tab("/")
  enter(tab, "Trucks on Mon 15 Mar", "0")
  expect total_of(tab) == "$7,485.00" and days_of(tab).last() == "Wed 24 Mar"
  expect text_of(tab, "#order tr:has(.own) > :not(:has(input))") == "Mon 15 Mar | 0 | 0 | 0"
  expect tab.texts(css("#timetable tbody tr > :nth-child(4)"))[..2] == ["Tue 16 Mar", "Tue 16 Mar"]
  expect tab.has_text(css("#delays .caption"), "closed days swallow 2 of")
  expect tab.count(css("#ribbons .drawing .closed-day")) == 4
}

test "an entry that isn't from 0 to 8 trucks is turned down" {
  tab = open_tab("/")
  enter(tab, "Trucks on Mon 15 Mar", each("9", "-1", "1.5", ""))
  tab.focus("Containers")
  expect tab.value("Trucks on Mon 15 Mar") == "2" and total_of(tab) == "$5,075.00"
  expect tab.count(css("#order .own")) == 0
}

test "a row can be booked even after the last year in which a ship can be due" {
  set_time_limit(120s)
  tab = open_plan(extreme_plan())
  last = days_of(tab)[40]
  enter(tab, "Trucks on {last}", "0")
  tab.reload()
  expect text_of(tab, "#order .own") == last and days_of(tab).size == 42
}

test "the total is in sight from every row of a long order, on a phone and on a desk" {
  set_time_limit(120s)
  tab = open_blank_tab()
  tab.add_touch_screen()
  tab.resize(each(360, 1280), 640)
  tab.visit("/")
  enter(tab, "Containers", "40")
  days = days_of(tab)
  for day in [days[0], days[20], days[10], days[9], days[1]] {
    enter(tab, "Trucks on {day}", "3")
    (total, field) =
      (tab.bounding_box(css("#order .running-total")), tab.bounding_box("Trucks on {day}"))
    expect 0.0 <= total.y and total.y + total.height <= field.y < 640.0
  }

  expect not tab.overflows_horizontally(css("#order .days"))
}

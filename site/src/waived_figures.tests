// A waiver, from its field to every figure on the page.
import test_tabs { BrowserTab, css, open_tab }
import ./rules/plan { Plan, sample }
import ./testing/opening { open_plan }
import ./testing/pressing { enter }
import ./testing/reading { axis_of, parts_of, plate_totals, text_of, total_of }

with test_tabs

fn open_waived(share: Str) -> BrowserTab {
  tab = open_tab("/")
  enter(tab, "Share waived", share)
  tab
}

test "the totals, the boxes and the days are what she pays after the waiver" {
  tab = open_waived("40")
  expect plate_totals(tab) == List.filled(3, "$3,749.00")
  expect parts_of(tab) == "$1,989.00 | $0.00 | $0.00 | $1,760.00"
  expect text_of(tab, "#credit-note") == "after a credit note of $1,326.00"
  expect text_of(tab, "[data-box='7'] .sum, [data-box='14'] .sum") == "$72.00 | $562.50"
  tab.click(css("[data-box='14']"))
  expect text_of(tab, "#ribbons .caption")
    == "Box 14 costs $562.50. Terminal: 5 days free, 3 at $120.00, 3 at $192.50, "
      + "less $375.00 waived. Outside: 2 days free."
  tab.press_in("Day of the bill", "home")
  for _ in 0..5 { tab.press("right") }
  expect text_of(tab, "#mounting .caption").starts_with("Wed 17 Mar adds $796.00,")
  expect text_of(tab, "#mounting .reading") == "$1,456.00"
}

test "a waiver leaves every date, and the copied order, as it was" {
  tab = open_tab("/")
  dates = "#timetable tbody tr > :nth-child(-n+4), #order tbody tr > *"
  tab.click("Copy the order")
  before = (text_of(tab, dates), tab.copied())
  enter(tab, "Share waived", "40")
  tab.click("Copy the order")
  expect (text_of(tab, dates), tab.copied()) == before
}

test "the advice, Table I and Plate III go by what she pays" {
  tab = open_waived("40")
  totals = tab.texts(css("#trucks tbody tr > :nth-child(2)"))
  expect totals[..3] == ["$13,645.50", "$3,749.00", "$3,874.00"] and totals[4] == "$5,117.50"
  expect text_of(tab, "#advice")
    == "Book 2 trucks. With the ship 4 days late, no other number up to 8 costs less. "
      + "Of 1 to 8 trucks, it’s cheapest on 21 of 29 arrival days."
  points =
    axis_of(tab, "#delays").cents_by_column("cy", 29, delay => "[data-delay='{delay}'] .point")
  expect points[0] == 2855_00 and points[17] == 6629_00
  expect tab.is_visible("Steepest jump: +$1,023.00, from 9 to 10 days late")
}

test "a booking and a search go by what she pays" {
  tab = open_waived("40")
  enter(tab, "Trucks on Tue 16 Mar", "6")
  expect total_of(tab) == "$3,637.00"
  expect text_of(tab, "#advice").starts_with(
    "Keep your booking. With the ship 4 days late, it beats the best flat number, 2 trucks, by $112.00."
  )
  tab.click("Clear all dates")
  tab.click("Find a cheaper booking")
  expect total_of(tab) == "$3,414.00" and tab.has_text(css(".toasts"), "The search saved $335.00.")
}

test "all of the demurrage can be waived, and then none of it" {
  tab = open_waived("100")
  expect total_of(tab) == "$1,760.00"
  expect text_of(tab, "#credit-note") == "after a credit note of $3,315.00"
  enter(tab, "Share waived", "0")
  expect total_of(tab) == "$5,075.00" and tab.count(css("#credit-note")) == 0
}

test "no credit note is stated when there's no demurrage to waive" {
  expect open_plan(Plan { ..sample, trucks: 5, waiver: 40_00 }).count(css("#credit-note")) == 0
}

test "the credit note is to the nearest cent, and half a cent goes to her" {
  tab = open_waived("33.33")
  enter(tab, "Containers", "1")
  enter(tab, "Free days at the terminal", "0")
  expect text_of(tab, "#credit-note") == "after a credit note of $40.00"
  expect plate_totals(tab) == List.filled(3, "$300.00")
  enter(tab, "Demurrage, first band: daily rate", "120.01")
  enter(tab, "Share waived", "50")
  expect text_of(tab, "#credit-note") == "after a credit note of $60.01"
  expect plate_totals(tab) == List.filled(3, "$280.00")
}

test "the share is saved, pinned and swapped with its plan" {
  set_time_limit(120s)
  tab = open_tab("/")
  tab.click("Pin this plan")
  enter(tab, "Share waived", "40")
  tab.reload()
  expect total_of(tab) == "$3,749.00"
  expect text_of(tab, "#credit-note") == "after a credit note of $1,326.00"
  expect text_of(tab, "#comparison p")
    == "Pinned at $5,075.00. This plan costs $1,326.00 less. Share waived 0% → 40%."
  tab.click("Swap the two")
  expect total_of(tab) == "$5,075.00" and tab.value("Share waived") == "0.00"
  expect tab.has_text(css("#comparison"), "Pinned at $3,749.00.")
}

import test_tabs { BrowserTab, css, open_tab }
import ./rules/model { Ledger, at_every_delay, sum_of }
import ./rules/plan { Plan, sample }
import ./rules/trials { random_plan, six_on_tuesday, winter }
import ./testing/expecting { dollars, expect_figures }
import ./testing/opening { open_plan }
import ./testing/pressing { enter, plot }
import ./testing/reading { axis_of, extent_of, plate_totals, text_of, total_of }

with test_tabs

test "a pinned plan stays as it was while the other changes" {
  tab = open_tab("/")
  tab.click("Pin this plan")
  expect tab.is_disabled("Swap the two")
  tab.click("Trucks: one more")
  expect text_of(tab, "#comparison p")
    == "Pinned at $5,075.00. This plan costs $865.00 less. Trucks 2 → 3."
  expect text_of(tab, "#reckoning .change") == "−$2,475.00 | +$675.00 | +$495.00 | +$440.00"
  expect plate_totals(tab) == List.filled(3, "$4,210.00")
}

test "the pinned plan is drawn on all three plates, whose axes make room for it" {
  tab = open_tab("/")
  enter(tab, "Days the ship is late", "12")
  tab.click("Pin this plan")
  enter(tab, "Days the ship is late", "4")
  enter(tab, "Trucks", "3")
  expect extent_of(tab, "[data-box='14'] .pinned-inside", 14) == "0.0 to 12.5"
  expect extent_of(tab, "[data-box='14'] .pinned-outside", 14) == "12.5 to 14.0"
  (mounting, delays) = (axis_of(tab, "#mounting"), axis_of(tab, "#delays"))
  expect mounting.top == 10_000_00 and delays.top == 10_000_00
  expect mounting.cents_at("[data-pinned='5']", "y1") == 1840_00
  expect mounting.cents_at("[data-pinned='13']", "y1") == 9245_00
  expect delays.cents_at("[data-pinned='17']", "y1") == 9675_00
  expect tab.count(css(".drawing .pinned-casing")) == tab.count(css(".drawing .pinned-line"))
  expect tab.count(css(".pinned-line ~ .pinned-casing")) == 0
}

test "plans with different numbers of boxes can be swapped, and nothing is lost" {
  tab = open_tab("/")
  tab.click("Pin this plan")
  enter(tab, "Containers", "2")
  expect tab.count(css(".ribbon .sum")) == 2 and tab.count(css(".ribbon .pinned-inside")) == 14
  tab.click("Swap the two")
  expect text_of(tab, "#comparison p")
    == "Pinned at $440.00. This plan costs $4,635.00 more. Containers 2 → 14."
  expect tab.count(css(".ribbon .sum")) == 14 and tab.count(css(".ribbon .pinned-inside")) == 2
  tab.click("Swap the two")
  expect total_of(tab) == "$440.00"
}

test "a change that costs nothing is still named, and can be swapped" {
  tab = open_tab("/")
  tab.click("Pin this plan")
  enter(tab, "Places in the yard", "0")
  expect text_of(tab, "#comparison p")
    == "Pinned at $5,075.00. This plan costs the same. Yard places 8 → 0."
  tab.click("Swap the two")
  expect tab.value("Places in the yard") == "8"
  expect text_of(tab, "#comparison p").ends_with("Yard places 0 → 8.")
}

test "a second pin replaces the first, and unpinning clears the plates" {
  tab = open_tab("/")
  tab.click("Pin this plan")
  tab.click("Trucks: one more")
  tab.click("Pin this instead")
  expect tab.has_text(css("#comparison"), "Pinned at $4,210.00.")
  tab.click("Unpin")
  expect tab.count(css("#comparison, [data-pinned], .pinned-inside, .change")) == 0
  expect total_of(tab) == "$4,210.00" and tab.is_focused("Pin this plan")
}

// Checks that the notice and all three plates have the plain model's figures for the pinned plan.
fn expect_pinned(tab: BrowserTab, pinned: Plan) {
  ledger = Ledger(pinned)
  expect text_of(tab, "#comparison strong") == "Pinned at {dollars(ledger.total())}."

  columns = max(tab.count(css("#mounting [data-day]")), ledger.entries.size)
  expect tab.count(css(".ribbon .pinned-inside")) == pinned.boxes
  for i, box in ledger.boxes {
    (out, back) = (box.collected - ledger.discharged, box.returned - ledger.discharged)
    expect extent_of(tab, "[data-box='{i + 1}'] .pinned-inside", columns) == "0.0 to {out}.5"
    expect extent_of(tab, "[data-box='{i + 1}'] .pinned-outside", columns)
      == "{out}.5 to {back + 1}.0"
  }

  expect pinned_line(tab, "#mounting") == ledger.entries.map(entry => sum_of(entry.owed))
  expect pinned_line(tab, "#delays") == at_every_delay(pinned).map(other => other.total())
}

fn pinned_line(tab: BrowserTab, plate: Str) -> List<Int> {
  steps = tab.count(css("{plate} [data-pinned]"))
  axis_of(tab, plate).cents_by_column("y1", steps, step => "[data-pinned='{step}']")
}

test "a pinned plan takes nothing from the plan in hand, even when every setting changes" {
  set_time_limit(120s)
  tab = open_plan(winter)
  tab.click("Pin this plan")
  tab.click("Back to the sample")
  expect_pinned(tab, winter)
  tab.reload()
  expect_pinned(tab, winter)
  tab.click("Swap the two")
  expect_pinned(tab, sample)
  tab.click("Unpin")
  expect_figures(tab, winter)
}

test "a booking is saved, pinned and swapped with its plan" {
  set_time_limit(120s)
  tab = open_tab("/")
  enter(tab, "Trucks on Tue 16 Mar", "6")
  tab.click("Pin this plan")
  tab.click("Clear all dates")
  tab.reload()
  expect total_of(tab) == "$5,075.00"
  expect text_of(tab, "#comparison p")
    == "Pinned at $3,925.00. This plan costs $1,150.00 more. Trucks on Tue 16 Mar 2027: 6 → 2."
  expect_pinned(tab, six_on_tuesday())
  tab.click("Swap the two")
  tab.reload()
  expect total_of(tab) == "$3,925.00" and tab.value("Trucks on Tue 16 Mar") == "6"
  expect_pinned(tab, sample)
}

test "after a search, the changes name the date that matters and count the rest" {
  tab = open_tab("/")
  tab.click("Pin this plan")
  tab.click("Find a cheaper booking")
  expect text_of(tab, "#comparison em")
    == "Trucks on Tue 16 Mar 2027: 2 → 6; 7 other dates booked or cleared, with the same trucks."
}

test "any plan can be pinned beside any other" {
  set_time_limit(120s)
  seed = each(0..8)
  (plan, pinned) = (random_plan(100 + seed), random_plan(200 + seed))
  tab = open_plan(plan, pinned: pinned)
  expect_pinned(tab, pinned)
  expect plate_totals(tab) == List.filled(3, dollars(Ledger(plan).total()))
}

test "the pin stays as it was while two tabs take turns to change their plans" {
  set_time_limit(120s)
  (first, second) = (open_tab("/"), open_tab("/"))
  first.click("Pin this plan")
  second.click("Use 3 trucks")
  first.click("Warehouse closed on Saturdays")
  second.press_in(plot, "end")
  first.click("8 trucks")
  enter(second, "A truck’s round trip", "1")
  expect_pinned(first, sample)
  expect_pinned(second, sample)
}

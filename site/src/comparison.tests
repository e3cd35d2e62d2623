import test_tabs { css, open_tab }
import ./reading { dollars_at, enter, extent_of, plate_totals, text_of, total_of }

with test_tabs

test "a pinned plan stays as it was while the other changes" {
  tab = open_tab("/")
  tab.click("Pin this plan")
  expect tab.is_disabled("Swap the two")
  tab.click("Trucks: one more")
  expect text_of(tab, "#comparison p")
    == "Pinned at $5,075.00. This plan costs $865.00 less. Trucks 2 → 3."
  expect text_of(tab, "#reckoning .change") == "−$2,475.00 | +$675.00 | +$495.00 | +$440.00"
  expect plate_totals(tab) == List.filled(3, "$4,210.00")
}

test "the pinned plan is drawn on all three plates, whose axes make room for it" {
  tab = open_tab("/")
  enter(tab, "Days the ship is late", "12")
  tab.click("Pin this plan")
  enter(tab, "Days the ship is late", "4")
  enter(tab, "Trucks", "3")
  expect extent_of(tab, "[data-box='14'] .pinned-inside", 14) == "0.0 to 12.5"
  expect extent_of(tab, "[data-box='14'] .pinned-outside", 14) == "12.5 to 14.0"
  expect dollars_at(tab, "#mounting [data-pinned='5']", "y1", 10_000.0) == "1840.00"
  expect dollars_at(tab, "#mounting [data-pinned='13']", "y1", 10_000.0) == "9245.00"
  expect dollars_at(tab, "#delays [data-pinned='17']", "y1", 10_000.0) == "9675.00"
}

test "plans with different numbers of boxes can be swapped, and nothing is lost" {
  tab = open_tab("/")
  tab.click("Pin this plan")
  enter(tab, "Containers", "2")
  expect tab.count(css(".ribbon .sum")) == 2 and tab.count(css(".ribbon .pinned-inside")) == 14
  tab.click("Swap the two")
  expect text_of(tab, "#comparison p")
    == "Pinned at $440.00. This plan costs $4,635.00 more. Containers 2 → 14."
  expect tab.count(css(".ribbon .sum")) == 14 and tab.count(css(".ribbon .pinned-inside")) == 2
  tab.click("Swap the two")
  expect total_of(tab) == "$440.00"
}

test "a second pin replaces the first, and unpinning clears the plates" {
  tab = open_tab("/")
  tab.click("Pin this plan")
  tab.click("Trucks: one more")
  tab.click("Pin this instead")
  expect tab.has_text(css("#comparison"), "Pinned at $4,210.00.")
  tab.click("Unpin")
  expect tab.count(css("#comparison, [data-pinned], .pinned-inside, .change")) == 0
  expect total_of(tab) == "$4,210.00" and tab.is_focused("Pin this plan")
}

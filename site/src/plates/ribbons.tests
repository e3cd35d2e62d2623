import test_tabs { css, open_tab }
import ../testing/pressing { enter }
import ../testing/reading { extent_of, text_of }

with test_tabs

test "each ribbon has its box's charges, and with the trips they make the total" {
  tab = open_tab("/")
  pairs: List<Text> = ["$0.00", "$0.00", "$0.00", "$120.00", "$240.00", "$360.00", "$937.50"]
  expect tab.texts(css(".ribbon .sum")) == List.filled_by(14, box => pairs[box / 2])
  expect tab.texts(css(".trip-count")).join("") == "22222222"
  expect text_of(tab, "#ribbons .trips .sum") == "$1,760.00"
  expect text_of(tab, "#ribbons .total text") == "Boxes and 16 truck trips | $5,075.00"
}

test "the calendar runs from discharge to the last return, and shades the closed days" {
  tab = open_tab("/")
  expect tab.texts(css("#ribbons .date")).join(" ") == "12 13 14 15 16 17 18 19 20 21 22 23"
  expect tab.texts(css("#ribbons .day-label .faded")).join("") == "FSSMTWTFSSMT"
  expect tab.count(css("#ribbons .drawing .closed-day")) == 4
  expect extent_of(tab, "#ribbons .drawing .closed-day:first-of-type", 12) == "1.0 to 2.0"
  expect extent_of(tab, "#ribbons .drawing .closed-day:last-of-type", 12) == "9.0 to 10.0"
}

test "the last ribbon passes through the bands of the tariff" {
  tab = open_tab("/")
  expect extent_of(tab, "[data-box='14'] .demurrage.free", 12) == "0.0 to 5.0"
  expect extent_of(tab, "[data-box='14'] .demurrage.first", 12) == "5.0 to 8.0"
  expect extent_of(tab, "[data-box='14'] .demurrage.second", 12) == "8.0 to 10.5"
  expect extent_of(tab, "[data-box='14'] .detention.free", 12) == "10.5 to 12.0"
  expect tab.attribute(css("[data-box='14'] .unloaded"), "x") == "87.500%"
}

test "a box that's collected early waits in the yard, and runs into detention" {
  tab = open_tab("/")
  enter(tab, "Trucks", "5")
  expect extent_of(tab, "[data-box='14'] .demurrage", 12) == "0.0 to 4.5"
  expect extent_of(tab, "[data-box='14'] .detention.free", 12) == "4.5 to 8.0"
  expect extent_of(tab, "[data-box='14'] .detention.first", 12) == "8.0 to 11.0"
  expect extent_of(tab, "[data-box='14'] .detention.second", 12) == "11.0 to 12.0"
  expect extent_of(tab, "[data-box='14'] .storage", 12) == "4.5 to 10.5"
  expect tab.attribute(css("[data-box='14'] .unloaded"), "x") == "87.500%"
  expect text_of(tab, "[data-box='14'] .sum") == "$485.00"
  expect tab.texts(css(".trip-count")).join("") == "55422222"
}

test "a touched ribbon shows its working, for as long as its box is in the plan" {
  tab = open_tab("/")
  enter(tab, "Trucks", "3")
  tab.click(css("[data-box='14']"))
  expect text_of(tab, "#ribbons .caption")
    == "Box 14 costs $480.00. Terminal: 5 days free, 2 at $120.00. "
      + "Outside: 4 days free, 2 at $75.00. Yard: 4 nights at $22.50."
  enter(tab, "Containers", "13")
  expect tab.has_text(css("#ribbons .caption"), "Touch a ribbon")
}

test "the arrow keys move from ribbon to ribbon" {
  tab = open_tab("/")
  tab.press_in(css("#ribbons [tabindex]"), "down")
  tab.press("up")
  expect tab.has_text(css("#ribbons .caption"), "Box 1 costs $0.00.")
  tab.press("down")
  expect tab.has_text(css("#ribbons .caption"), "Box 2 costs $0.00.")
}

test "the caption says when the free days end, and how many boxes overstay" {
  tab = open_tab("/")
  enter(tab, "Trucks", "3")
  expect tab.has_text(
    css("#ribbons .caption"),
    "The terminal’s free days end on Tue 16 Mar. Of 14 boxes, 5 will overstay there and 5 outside.",
  )
  enter(tab, "Free days at the terminal", "0")
  expect tab.has_text(
    css("#ribbons .caption"),
    "The terminal gives no free days. Of 14 boxes, 14 will overstay there and 5 outside.",
  )
}

test "a day is shaded when either place is closed" {
  tab = open_tab("/")
  tab.click("Terminal closed on Thursdays")
  expect extent_of(tab, "#ribbons .drawing .closed-day:nth-of-type(3)", 13) == "6.0 to 7.0"
}

test "Escape puts a ribbon's sums away, and shows again when the free days end" {
  tab = open_tab("/")
  tab.press_in(css("#ribbons [tabindex]"), "down")
  tab.press("escape")
  expect tab.has_text(css("#ribbons .caption"), "The terminal’s free days end on Tue 16 Mar.")
}

test "each date that's booked is marked under its column, even with no trucks" {
  tab = open_tab("/")
  expect not tab.is_visible("Your own date")
  enter(tab, "Trucks on Tue 16 Mar", "6")
  expect tab.attribute(css(".trips .own-date"), "x") == "37.500%"
    and tab.is_visible("Your own date")
  enter(tab, "Trucks on Mon 15 Mar", "0")
  expect tab.count(css(".trips .own-date")) == 2
  enter(tab, "Days the ship is late", "8")
  expect tab.count(css(".trips .own-date")) == 1
}

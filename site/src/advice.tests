import test_tabs { css, open_tab }
import ./reading { enter, text_of, total_of }

with test_tabs

test "following the advice saves what it says" {
  tab = open_tab("/")
  expect text_of(tab, "#advice")
    == "Book 3 trucks. With the ship 4 days late, that saves $865.00. "
      + "Of 1 to 8 trucks, it’s cheapest on 25 of 29 arrival days."
  tab.click("Use 3 trucks")
  expect total_of(tab) == "$4,210.00" and tab.is_disabled("Use 3 trucks")
  expect tab.has_text(css("#advice"), "no other number up to 8 costs less")
  enter(tab, "Days the ship is late", "17")
  expect text_of(tab, "#advice")
    == "Book 4 trucks. With the ship 17 days late, that saves $15.00. "
      + "Of 1 to 8 trucks, it’s cheapest on 3 of 29 arrival days."
}

test "trucks that would stand idle aren't advised" {
  tab = open_tab("/")
  enter(tab, "Places in the yard", "0")
  enter(tab, "Trucks", "6")
  expect tab.has_text(
    css("#advice"),
    "Book 2 trucks. With the ship 4 days late, that costs the same as 6.",
  )
}

test "the advice doesn't speak for numbers of trucks that weren't tried" {
  // Twelve trucks would bring this bill down to $6,200.00.
  tab = open_tab("/")
  enter(tab, "Containers", "40")
  enter(tab, "Boxes unloaded a day", "12")
  tab.click("Use 8 trucks")
  expect total_of(tab) == "$8,160.00"
  expect tab.has_text(css("#advice"), "no other number up to 8 costs less")
}

import test_tabs { css, open_tab, wait }
import ./rules/plan { Plan, sample }
import ./rules/trials { march, six_on_tuesday }
import ./testing/opening { open_plan }
import ./testing/pressing { enter }
import ./testing/reading { parts_of, plate_totals, text_of, total_of }
import ./testing/stored { stored_text }

with test_tabs

test "following the advice saves what it says" {
  tab = open_tab("/")
  expect text_of(tab, "#advice")
    == "Book 3 trucks. With the ship 4 days late, that saves $865.00. "
      + "Of 1 to 8 trucks, it’s cheapest on 25 of 29 arrival days."
  tab.click("Use 3 trucks")
  expect total_of(tab) == "$4,210.00" and not tab.is_visible("Use 3 trucks")
  expect tab.is_focused(css("#advice"))
  expect tab.has_text(css("#advice"), "no other number up to 8 costs less")
  enter(tab, "Days the ship is late", "17")
  expect text_of(tab, "#advice")
    == "Book 4 trucks. With the ship 17 days late, that saves $15.00. "
      + "Of 1 to 8 trucks, it’s cheapest on 3 of 29 arrival days."
}

test "trucks that would stand idle aren't advised" {
  tab = open_tab("/")
  enter(tab, "Places in the yard", "0")
  enter(tab, "Trucks", "6")
  expect tab.has_text(
    css("#advice"),
    "Book 2 trucks. With the ship 4 days late, that costs the same as 6.",
  )
}

test "the advice doesn't speak for numbers of trucks that weren't tried" {
  // Twelve trucks would bring this bill down to $6,200.00.
  tab = open_tab("/")
  enter(tab, "Containers", "40")
  enter(tab, "Boxes unloaded a day", "12")
  tab.click("Use 8 trucks")
  expect total_of(tab) == "$8,160.00"
  expect tab.has_text(css("#advice"), "no other number up to 8 costs less")
}

test "a booking that beats every flat number is to be kept, and is no row of Table I" {
  tab = open_plan(six_on_tuesday())
  expect plate_totals(tab) == List.filled(3, "$3,925.00")
  expect parts_of(tab) == "$720.00 | $600.00 | $405.00 | $2,200.00"
  expect text_of(tab, "#advice")
    == "Keep your booking. With the ship 4 days late, it beats the best flat number, 3 trucks, "
      + "by $285.00. Of 1 to 8 trucks, 3 is cheapest on 25 of 29 arrival days."
  expect not tab.is_visible("Use 3 trucks")
  expect tab.texts(css("#trucks tbody tr > :nth-child(2)"))[1..3] == ["$5,075.00", "$4,210.00"]
  expect tab.count(css("#trucks [aria-pressed=true]")) == 0
}

test "taking a flat number from Table I clears the dates, and can be undone" {
  tab = open_plan(six_on_tuesday())
  tab.click("3 trucks")
  expect total_of(tab) == "$4,210.00" and text_of(tab, "#trucks [aria-pressed=true]") == "3 trucks"
  wait(5m)
  tab.click("Undo")
  expect total_of(tab) == "$3,925.00" and not tab.is_visible("Undo")
  expect tab.value(css("input[aria-label=Trucks]")) == "2"
}

test "typing a number of trucks keeps the dates" {
  tab = open_plan(six_on_tuesday())
  enter(tab, "Trucks", "3")
  expect total_of(tab) == "$4,242.50"
  expect tab.has_text(
    css("#advice"),
    "Book 3 trucks. With the ship 4 days late, that saves $32.50.",
  )
  tab.click("Use 3 trucks")
  expect total_of(tab) == "$4,210.00"
}

test "the saving is measured against the plan with its dates" {
  tab = open_plan(sample.with_booking(march(15), 0))
  expect total_of(tab) == "$7,485.00"
  expect tab.has_text(
    css("#advice"),
    "Book 3 trucks. With the ship 4 days late, that saves $3,275.00.",
  )
}

test "a booking that only ties with a flat number isn't said to win" {
  tab = open_plan(sample.flat(3).with_booking(march(16), 3))
  expect tab.has_text(css("#advice"), "that costs the same as your booking.")
  expect tab.is_visible("Use 3 trucks")
}

test "a search books every row, says what it saved, and has nothing to add the second time" {
  tab = open_tab("/")
  tab.click("Find a cheaper booking")
  expect plate_totals(tab) == List.filled(3, "$3,925.00") and tab.count(css("#order .own")) == 8
  expect tab.has_text(css(".toasts"), "The search saved $1,150.00.")
  found = stored_text(tab, :latest)
  tab.click("Find a cheaper booking")
  expect tab.is_visible("The search found nothing cheaper, so nothing has changed.")
  expect found is not none and stored_text(tab, :latest) == found
  tab.click("Undo")
  expect total_of(tab) == "$5,075.00" and tab.is_disabled("Back to the sample")
}

test "a search is for the delay in hand, and Undo brings back the dates that it replaced" {
  (delay, total) = each((0, "$2,965.00"), (10, "$4,680.00"), (17, "$6,950.00"))
  tab = open_plan(Plan { ..six_on_tuesday(), delay })
  before = (total_of(tab), text_of(tab, "#order .own, #unused li"))
  tab.click("Find a cheaper booking")
  expect total_of(tab) == total and tab.count(css("#unused li")) == 0
  tab.click("Undo")
  expect (total_of(tab), text_of(tab, "#order .own, #unused li")) == before
}

// The page remembers a last step in four places. These tests say when each of them ends.
import test_tabs { css, open_tab }
import ./rules/plan { sample }
import ./rules/trials { march, six_on_tuesday }
import ./testing/opening { open_plan }
import ./testing/pressing { enter }
import ./testing/reading { text_of, total_of }
import ./testing/stored { plan_of, stored_text }

with test_tabs

test "a pin, and a touch on Plate I or II, leave the search's Undo" {
  set_time_limit(120s)
  tab = open_tab("/")
  tab.click("Find a cheaper booking")
  tab.click("Pin this plan")
  tab.click(css("[data-box='14']"))
  expect text_of(tab, "#ribbons .caption").starts_with("Box 14 costs $480.00.")
  tab.point_at("Day of the bill", tab.bounding_box("Day of the bill").width * 5.5 / 12.0, 100.0)
  tab.pointer_down()
  tab.pointer_up()
  expect text_of(tab, "#mounting .caption")
    == "Wed 17 Mar adds $790.00, with 2 collected, 2 unloaded, 2 returned and 4 left full in the yard."
  tab.click("Undo")
  expect total_of(tab) == "$5,075.00"
  expect text_of(tab, "#comparison strong") == "Pinned at $3,925.00."
}

test "a date is shown as it's typed, but is only saved, and only ends Undo, at Enter" {
  set_time_limit(120s)
  tab = open_tab("/")
  tab.click("Find a cheaper booking")
  tab.type("Ship due", "2027-03-15")
  expect total_of(tab) == "$7,850.00" and tab.is_visible("Undo")
  expect plan_of(tab).due == march(8) and stored_text(tab, :latest) == stored_text(tab, :own)
  tab.press("enter")
  expect not tab.is_visible("Undo")
  expect total_of(open_tab("/")) == "$7,850.00"
}

test "the search's Undo doesn't return with the plan that the search left" {
  tab = open_tab("/")
  tab.click("Find a cheaper booking")
  expect tab.is_visible("Undo")
  tab.click("Trucks: one more")
  tab.click("Trucks: one fewer")
  expect total_of(tab) == "$3,925.00" and not tab.is_visible("Undo")
}

test "the offer to bring the dates back ends for good with the next change" {
  tab = open_plan(six_on_tuesday())
  tab.click("3 trucks")
  expect tab.is_visible("Undo")
  tab.click("4 trucks")
  expect not tab.is_visible("Undo")
  tab.click("3 trucks")
  expect not tab.is_visible("Undo")
}

test "a second rebooking has its own Undo, whether or not the first was dismissed" {
  set_time_limit(120s)
  tab = open_tab("/")
  tab.click("Find a cheaper booking")
  if each(true, false) {
    tab.click("Dismiss")
    expect not tab.is_visible("Undo")
  }

  tab.click("Clear all dates")
  expect tab.count(css(".toast")) == 1 and tab.has_text(css(".toast"), "Your dates are cleared")
  tab.click("Undo")
  expect total_of(tab) == "$3,925.00" and not tab.is_visible("Undo")
}

test "going back to the sample can be undone" {
  tab = open_tab("/")
  expect tab.is_disabled("Back to the sample")
  tab.click("Use 3 trucks")
  tab.click("Back to the sample")
  expect total_of(tab) == "$5,075.00"
  tab.click("Undo")
  expect total_of(tab) == "$4,210.00"
}

test "the offer to undo ends with the next change, which it would otherwise lose" {
  tab = open_tab("/")
  tab.type("Ship due", "2027-05-03")
  tab.click("Back to the sample")
  expect tab.value("Ship due") == "2027-03-08" and tab.is_visible("Undo")
  tab.click("Trucks: one more")
  expect not tab.is_visible("Undo")
}

test "going back to the sample leaves the pin, and Undo brings back the share and the dates" {
  set_time_limit(120s)
  tab = open_tab("/")
  enter(tab, "Share waived", "40")
  enter(tab, "Trucks on Tue 16 Mar", "6")
  tab.click("Pin this plan")
  tab.click("Back to the sample")
  expect total_of(tab) == "$5,075.00" and tab.value("Share waived") == "0.00"
  expect tab.count(css("#order .own, #unused li")) == 0
  expect text_of(tab, "#comparison strong") == "Pinned at $3,637.00."
  tab.click("Undo")
  expect total_of(tab) == "$3,637.00" and tab.value("Share waived") == "40.00"
  expect text_of(tab, "#order .own") == "Tue 16 Mar" and tab.value("Trucks on Tue 16 Mar") == "6"
}

test "the Undo of going back to the sample returns with the sample, until it's used or reloaded" {
  set_time_limit(120s)
  tab = open_tab("/")
  enter(tab, "Trucks", "3")
  tab.click("Back to the sample")
  enter(tab, "Trucks", "4")
  expect not tab.is_visible("Undo")
  enter(tab, "Trucks", "2")
  expect tab.is_visible("Undo")
  if each("use", "reload") == "use" {
    tab.click("Undo")
    expect total_of(tab) == "$4,210.00"
    enter(tab, "Trucks", "2")
  } else {
    tab.reload()
  }

  expect plan_of(tab) == sample and not tab.is_visible("Undo")
}

test "a cleared date's line returns with the plan that clearing it left, until a reload" {
  tab = open_plan(six_on_tuesday().with_booking(march(11), 0))
  tab.click("Clear Thu 11 Mar 2027")
  enter(tab, "Trucks", "3")
  expect text_of(tab, "#unused li") == ""
  enter(tab, "Trucks", "2")
  expect text_of(tab, "#unused li") == "Cleared: Thu 11 Mar 2027."
  tab.reload()
  expect text_of(tab, "#unused li") == ""
}

test "each place keeps its reopened date's line through other changes, until a reload" {
  set_time_limit(120s)
  (warehouse, terminal) = ("[data-place=warehouse]", "[data-place=terminal]")
  tab = open_tab("/")
  enter(tab, "Days the ship is late", "17")
  tab.click("Reopen the warehouse on Mon 29 Mar 2027")
  tab.click("Reopen the terminal on Fri 26 Mar 2027")
  for trucks in ["3", "2"] {
    enter(tab, "Trucks", trucks)
    expect text_of(tab, "{warehouse} s") == "Mon 29 Mar 2027"
    expect text_of(tab, "{terminal} s") == "Fri 26 Mar 2027"
  }

  expect total_of(tab) == "$6,715.00"
  tab.type("Another date when the warehouse is closed", "2027-03-29")
  tab.click("Close the warehouse on this date")
  expect text_of(tab, "{warehouse} .holiday") == "Fri 26 Mar 2027 | Mon 29 Mar 2027"
  expect text_of(tab, "{warehouse} s") == "" and total_of(tab) == "$9,675.00"
  expect text_of(tab, "{terminal} s") == "Fri 26 Mar 2027"
  tab.reload()
  expect text_of(tab, "{terminal} s") == ""
}

import test_tabs { css, open_tab }
import ../rules/plan { sample }
import ../testing/opening { open_plan }
import ../testing/pressing { enter }
import ../testing/reading { text_of, total_of }

with test_tabs

test "opening the warehouse on Saturdays lowers the bill, and closing it again undoes that" {
  tab = open_tab("/")
  tab.click("Warehouse closed on Saturdays")
  expect tab.attribute("Warehouse closed on Saturdays", "aria-pressed") == "false"
  expect total_of(tab) == "$3,200.00"
  tab.click("Warehouse closed on Saturdays")
  expect total_of(tab) == "$5,075.00"
}

test "the warehouse goes on unloading from its yard while the terminal is closed" {
  tab = open_tab("/")
  enter(tab, "Trucks", "4")
  tab.click("Terminal closed on Wednesdays")
  expect total_of(tab) == "$4,475.00"
  tab.click("Warehouse closed on Wednesdays")
  expect total_of(tab) == "$5,995.00"
}

test "the trucks' last weekday can't be closed" {
  tab = open_tab("/")
  for day in ["Mondays", "Tuesdays", "Wednesdays", "Thursdays"] {
    tab.click("Warehouse closed on {day}")
  }

  tab.click("Terminal closed on Fridays")
  expect tab.is_visible("The trucks need one weekday when both places are open.")
  expect tab.attribute("Terminal closed on Fridays", "aria-pressed") == "false"
  expect total_of(tab) == "$86,870.00"
}

test "a date that's closed twice is listed once, in order, and can be reopened" {
  tab = open_tab("/")
  for _ in 0..2 {
    tab.type("Another date when the warehouse is closed", "2027-03-17")
    tab.click("Close the warehouse on this date")
  }

  expect text_of(tab, "[data-place=warehouse] .holiday")
    == "Wed 17 Mar 2027 | Fri 26 Mar 2027 | Mon 29 Mar 2027"
  expect text_of(tab, "[data-place=terminal] .holiday") == "Fri 26 Mar 2027"
  expect total_of(tab) == "$7,095.00"
  tab.click("Reopen the warehouse on Wed 17 Mar 2027")
  expect total_of(tab) == "$5,075.00"
}

test "closing with no date asks for one" {
  tab = open_tab("/")
  tab.click("Close the terminal on this date")
  expect tab.is_visible("Give a whole date, in the years 2000 to 2099.")
}

test "a date that a saved plan has twice is listed once" {
  var plan = sample
  plan.calendar.terminal.dates += sample.calendar.terminal.dates
  expect text_of(open_plan(plan), "[data-place=terminal] .holiday") == "Fri 26 Mar 2027"
}

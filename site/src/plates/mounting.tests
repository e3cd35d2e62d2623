import test_tabs { css, open_tab }
import ../testing/pressing { enter }
import ../testing/reading { axis_of, extent_of, number_of, text_of }

with test_tabs

test "each day's column is as high as the bill so far" {
  tab = open_tab("/")
  expect text_of(tab, "#mounting .tick")
    == "$0 | $1,000 | $2,000 | $3,000 | $4,000 | $5,000 | $6,000"
  axis = axis_of(tab, "#mounting")
  for day, dollars in [220, 220, 220, 440, 660, 1840, 2780, 3480, 3865, 4250, 4855, 5075] {
    expect axis.cents_at("[data-day='{day}'] rect:last-of-type", "y") == dollars * 100
    expect extent_of(tab, "[data-day='{day}'] .haulage", 12) == "{day}.0 to {day + 1}.0"
  }

  expect text_of(tab, "#mounting .reading") == "$5,075.00"
}

test "a column stacks the four charges" {
  tab = open_tab("/")
  enter(tab, "Trucks", "3")
  axis = axis_of(tab, "#mounting")
  expect axis.top == 5000_00
  expect axis.cents_at("[data-day='11'] .haulage", "y") == 2200_00
  expect axis.cents_at("[data-day='11'] .storage", "y") == 2695_00
  expect axis.cents_at("[data-day='11'] .detention", "y") == 3370_00
  expect axis.cents_at("[data-day='11'] .demurrage", "y") == 4210_00

  // Each layer ends where the one below it begins.
  for (upper, lower) in [
    ("demurrage", "detention"), ("detention", "storage"), ("storage", "haulage"),
  ] {
    layer = "[data-day='11'] .{upper}"
    foot = number_of(tab, layer, "y") + number_of(tab, layer, "height")
    expect foot.to_fixed(2) == number_of(tab, "[data-day='11'] .{lower}", "y").to_fixed(2)
  }
}

test "a chosen day tells what it adds, until the plan changes" {
  tab = open_tab("/")
  enter(tab, "Trucks", "3")
  tab.press_in("Day of the bill", "home")
  expect text_of(tab, "#mounting .caption")
    == "Fri 12 Mar adds $352.50, with 3 collected, 2 unloaded, 0 returned and 1 left full in the yard."
  tab.press("right")
  expect tab.has_text(css("#mounting .caption"), "Sat 13 Mar adds $22.50, with 0 collected")
  expect text_of(tab, "#mounting .reading") == "$375.00"
  tab.press("end")
  expect text_of(tab, "#mounting .caption")
    == "Tue 23 Mar adds $370.00, with 0 collected, 0 unloaded, 2 returned and 0 left full in the yard."
  enter(tab, "Trucks", "2")
  expect text_of(tab, "#mounting .reading") == "$5,075.00"
  expect tab.has_text(css("#mounting .caption"), "The bill stops on Tue 23 Mar")
}

test "a closed day says which places are closed" {
  tab = open_tab("/")
  tab.click("Terminal closed on Mondays")
  tab.press_in("Day of the bill", "home")
  for note in ["Warehouse closed.", "Terminal closed. Warehouse closed.", "Terminal closed."] {
    tab.press("right")
    expect text_of(tab, "#mounting .caption").ends_with("in the yard. {note}")
  }
}

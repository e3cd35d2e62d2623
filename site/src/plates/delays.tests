import test_tabs { css, open_tab }
import ../testing/opening { open_screen }
import ../testing/pressing { enter, pinch, plot, x_of }
import ../testing/reading { axis_of, number_of, plate_totals, text_of }

with test_tabs

test "at every delay, the point is at the total, and all three plates agree" {
  set_time_limit(120s)
  expected = [
    3585, 4065, 4305, 4305, 5075, 5845, 3585, 3585, 4065, 4605, 6310, 7850, 9245, 6530, 6530, 7250,
    8665, 9675, 8105, 8105, 5075, 5075, 4065, 4305, 4305, 5075, 5845, 3585, 3585,
  ]
  tab = open_tab("/")
  tab.press_in(plot, "home")
  for delay, dollars in expected {
    axis = axis_of(tab, "#delays")
    expect axis.top == 10_000_00
    expect axis.cents_at("[data-delay='{delay}'] .point", "cy") == dollars * 100
    expect plate_totals(tab) == List.filled(3, "${dollars.with_commas()}.00")
    tab.press("right")
  }

  expect tab.value("Days the ship is late") == "28"
}

test "the plate shows the free days that are lost, and the steepest jump" {
  tab = open_tab("/")
  expect tab.has_text(
    css("#delays .caption"),
    "Fri 12 Mar, 4 days late: closed days swallow 2 of the terminal’s 5 free days.",
  )
  expect number_of(tab, "[data-delay='4'] .lost", "height").to_fixed(1) == "5.2"
  expect number_of(tab, "[data-delay='7'] .lost", "height") == 0.0
  expect tab.is_visible("Steepest jump: +$1,705.00, from 9 to 10 days late")
  expect number_of(tab, ".jump", "x") == number_of(tab, "[data-delay='9'] .point", "cx")
  enter(tab, "Free days at the terminal", "0")
  expect tab.has_text(css("#delays .caption"), "the terminal gives no free days to lose")
}

test "a drag redraws the other plates, and stops when the button is let go" {
  tab = open_tab("/")
  tab.point_at(plot, x_of(tab, 12), 100.0)
  expect tab.value("Days the ship is late") == "4"
  tab.pointer_down()
  expect plate_totals(tab) == List.filled(3, "$9,245.00")
  expect tab.texts(css("#ribbons .date")).first() == "20"
  expect text_of(tab, "#ribbons .month") == "Mar | Apr"
  tab.point_at(plot, x_of(tab, 17), 100.0)
  tab.pointer_up()
  tab.point_at(plot, x_of(tab, 2), 100.0)
  expect tab.value("Days the ship is late") == "17"
}

test "a finger picks a day by a tap or a slide, but not by scrolling past" {
  tab = open_screen(1280, 800, is_touch: true).tab
  tab.finger_down(plot, x_of(tab, 20), 100.0)
  tab.cancel_touch()
  expect tab.value("Days the ship is late") == "4"
  tab.finger_down(plot, x_of(tab, 9), 100.0)
  tab.finger_up()
  expect tab.value("Days the ship is late") == "9"
  tab.finger_down(plot, x_of(tab, 9), 100.0)
  tab.finger_move(plot, x_of(tab, 15), 100.0)
  expect tab.value("Days the ship is late") == "15"
  tab.finger_up()
}

test "a pinch to look closer leaves the ship's delay alone" {
  tab = open_screen(1280, 800, is_touch: true).tab
  pinch(tab, [100.0])
  expect tab.value("Days the ship is late") == "4"
}

test "a touch that the browser takes over picks nothing, whichever way it first went" {
  set_time_limit(120s)
  plate = each(plot, "Day of the bill")
  tab = open_screen(1280, 800, is_touch: true).tab
  for (x, y) in [(4.0, 1.0), (-4.0, -1.0), (60.0, 0.0), (-60.0, 5.0), (1.0, 4.0), (0.0, 0.0)] {
    tab.press_in(plate, "left")
    before = (plate_totals(tab), text_of(tab, ".caption"))
    tab.finger_down(plate, 120.0, 100.0)
    tab.finger_move(plate, 120.0 + x, 100.0 + y)
    tab.cancel_touch()
    expect (plate_totals(tab), text_of(tab, ".caption")) == before
  }
}

test "no plate takes one of the browser's shortcuts for its own keys" {
  set_time_limit(120s)
  tab = open_tab("/")
  before = text_of(tab, ".caption")
  tab.focus(css(each("#ribbons", "#mounting", "#delays") + " [tabindex]"))
  for modifier in ["alt", "ctrl", "meta"] {
    for key in ["right", "up", "down", "end"] {
      tab.press("{modifier}+{key}")
      expect text_of(tab, ".caption") == before
    }
  }
}

test "each point is over the weekday on which the ship would arrive" {
  tab = open_tab("/")
  tab.type("Ship due", "2027-03-10")
  expect tab.texts(css("#delays .initial")).join("") == "WTFSSMT".repeat(4) + "W"
}

test "a plan that costs nothing is still drawn, with no jump" {
  tab = open_tab("/")
  enter(tab, "Containers", "1")
  enter(tab, "Free days outside", "9")
  enter(tab, "A truck’s round trip", "0")
  expect plate_totals(tab) == List.filled(3, "$0.00")
  expect tab.count(css("#delays .point")) == 29 and tab.count(css(".jump")) == 0
}

// Whatever a press changes, no other control comes to be where the button was.
import random
import test_tabs { BoundingBox, BrowserTab, css, wait }
import ./rules/bill { Bill }
import ./rules/calendar { date_of }
import ./rules/order { order_for }
import ./rules/plan { BookedDay, Plan, Trucks, sample }
import ./rules/search { search }
import ./rules/trials { random_waived_plan }
import ./testing/opening { open_screen }
import ./testing/pressing { Screen, enter }
import ./testing/stored { pin_of, plan_of, store_plan }
import ./words { date, full_date }

with test_tabs

const widths = [360, 390, 430, 600, 768, 900, 1100, 1280, 1500, 1920]

// A window of about this width and any height, with any plan, and perhaps a pin.
fn open_any(width: Int, edit rng: random.Rng) -> Screen {
  screen = open_screen(min(width + rng.below(30), 1920), 600 + rng.below(900))
  plan = random_waived_plan(rng.below(1000))
  pinned = [none, some(plan), some(random_waived_plan(rng.below(1000)))][rng.below(3)]
  store_plan(screen.tab, :own, plan)
  store_plan(screen.tab, :pin, pinned)

  // The notice of another tab's plan is there until the first change.
  if rng.below(2) == 0 {
    store_plan(screen.tab, :latest, Plan { ..plan, due: 11_000 })
  }

  screen.tab.reload()
  screen
}

// Presses a button at any height in the window, and gives where it was.
fn press_anywhere(screen: Screen, button: Str, edit rng: random.Rng) -> BoundingBox {
  tab = screen.tab
  tab.scroll_by(button, 0.0, F64(rng.below(1200) - 600))
  tab.hover(button)
  var box = tab.bounding_box(button)
  if screen.is_touch {
    // This step may scroll again.
    tab.finger_down(button, box.width / 2.0, box.height / 2.0)
    box = tab.bounding_box(button)
    tab.finger_up()
  } else {
    tab.pointer_down()
    tab.pointer_up()
  }

  wait(600ms)
  box
}

fn expect_no_other_control(screen: Screen, button: Str, was: BoundingBox) {
  tab = screen.tab
  inside = BoundingBox {
    x: was.x + 1.0,
    y: was.y + 1.0,
    width: was.width - 2.0,
    height: was.height - 2.0,
  }

  own = if tab.count(button) == 1 and tab.is_visible(button) {
    some(tab.bounding_box(button))
  } else {
    none
  }

  others = tab.bounding_boxes(css("button, input, a, #delays .picker, .toast"))
    .filter(box => box != own and box.overlaps(inside))
  expect (button, others) == (button, [])
}

fn expect_a_safe_press(screen: Screen, button: Str, edit rng: random.Rng) {
  expect_no_other_control(screen, button, press_anywhere(screen, button, edit rng))
}

test "closing or reopening a date puts no other control in the button's place" {
  set_time_limit(120s)
  width = widths[each(0..widths.size)]
  var rng = random.new(width)
  screen = open_any(width, edit rng)
  tab = screen.tab
  for place in ["warehouse", "terminal"] {
    // With nothing typed, Close answers with a toast.
    close = "Close the {place} on this date"
    expect_a_safe_press(screen, close, edit rng)
    wait(10s)

    // Closing the terminal on the day of arrival changes the words above too.
    arrival = plan_of(tab).arrival()
    tab.type("Another date when the {place} is closed", "{date_of(arrival)}")
    expect_a_safe_press(screen, close, edit rng)
    dates = tab.texts(css("[data-place={place}] .holiday"))
    for listed in Set.of([full_date(arrival), dates[0], dates[dates.size - 1]]) {
      expect_a_safe_press(screen, "Reopen the {place} on {listed}", edit rng)
    }
  }
}

// The buttons above the plates, whatever they say at the moment.
const take_advice = css(".notice .primary")
const pin = css("#pin")

test "no button above the plates puts another control in its place" {
  set_time_limit(120s)
  width = widths[each(0..widths.size)]
  var rng = random.new(width + 1)
  screen = open_any(width, edit rng)
  tab = screen.tab
  for button in [take_advice, "Find a cheaper booking", "Swap the two", pin, take_advice, "Unpin"] {
    // The notice of another tab's plan comes just below these buttons.
    if button == "Unpin" { store_plan(tab, :latest, sample) }
    if tab.is_visible(button) { expect_a_safe_press(screen, button, edit rng) }
  }

  expect_a_safe_press(screen, "Use that plan instead", edit rng)
}

// Leaves an entry in a field, and gives the plan that it will make.
fn begin_an_entry(tab: BrowserTab, edit rng: random.Rng) -> Plan {
  var plan = plan_of(tab)
  match rng.below(3) {
    0 => {
      plan.waiver = (plan.waiver / 100 + 1 + rng.below(99)) % 100 * 100
      tab.type("Share waived", "{plan.waiver / 100}")
    }
    1 => {
      plan.delay = (plan.delay + 1 + rng.below(28)) % 29
      tab.type("Days the ship is late", "{plan.delay}")
    }
    else => {
      plan.due += 1 + rng.below(6)
      tab.type("Ship due", "{date_of(plan.due)}")
    }
  }

  plan
}

test "a press that's made while typing takes the entry, and then does what the button said" {
  set_time_limit(120s)
  width = widths[each(0..widths.size)]
  var rng = random.new(width + 2)
  screen = open_any(width, edit rng)
  tab = screen.tab

  var entered = begin_an_entry(tab, edit rng)
  expect_a_safe_press(screen, pin, edit rng)
  expect plan_of(tab) == entered and pin_of(tab) == entered

  pinned = plan_of(tab)
  enter(tab, "Containers", "{pinned.boxes % 40 + 1}")
  entered = begin_an_entry(tab, edit rng)
  expect_a_safe_press(screen, "Swap the two", edit rng)
  expect plan_of(tab) == pinned and pin_of(tab) == entered

  entered = begin_an_entry(tab, edit rng)
  if tab.is_visible(take_advice) {
    said = tab.texts(take_advice)[0].words().list()[1].to_int() else panic("it names a number")
    expect_a_safe_press(screen, take_advice, edit rng)
    expect plan_of(tab) == entered.flat(Trucks(said))
  } else {
    tab.press("enter")
  }

  entered = begin_an_entry(tab, edit rng)
  expect_a_safe_press(screen, "Find a cheaper booking", edit rng)
  expect plan_of(tab) == search(entered)
}

test "an order's + and − stay in place, and a press on any corner is for their date alone" {
  set_time_limit(120s)
  width = widths[each(0..widths.size)]
  var rng = random.new(width + 3)
  screen = open_any(width, edit rng)
  tab = screen.tab

  // With no dates, the first press adds the most to the page.
  var plan = plan_of(tab).flat(Trucks(2 + rng.below(6)))
  store_plan(tab, :own, plan)
  tab.reload()
  rows = order_for(Bill(plan).schedule)
  day = BookedDay(rows[rng.below(rows.size)].day)
  stepper = css(".stepper:has([aria-label='Trucks on {date(day)}'])")
  for (name, limit) in [("one more", 8), ("one fewer", 0)] {
    button = "Trucks on {date(day)}: {name}"
    was = press_anywhere(screen, button, edit rng)
    expect_no_other_control(screen, button, was)

    // These go on past the limit, where the browser may give a finger to the nearest live control.
    left = was.x - tab.bounding_box(stepper).x
    for press in 0..12 {
      now = tab.bounding_box(button)
      expect now.x == was.x and (now.y - was.y).abs() < 2.0
      x = left + if press % 2 == 0 { 2.0 } else { was.width - 2.0 }
      screen.press_at(stepper, x, if press % 4 < 2 { 2.0 } else { was.height - 2.0 })
      wait(700ms)
    }

    plan = plan.with_booking(day, limit)
    expect plan_of(tab) == plan and tab.count(css("input:focus")) == 0
  }
}

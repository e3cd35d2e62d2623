// The tests of presses, for every part of the page. They keep two rules: a second press on the same
// spot works no other control, and a press that's made while typing takes the entry first.
import random
import test_tabs { BoundingBox, BrowserTab, css, open_tab, wait }
import ./rules/bill { Bill }
import ./rules/calendar { date_of }
import ./rules/order { order_for }
import ./rules/plan { BookedDay, Plan, Trucks, sample }
import ./rules/search { search }
import ./rules/trials { random_waived_plan }
import ./testing/opening { open_screen }
import ./testing/pressing { Screen, enter }
import ./testing/reading { text_of, total_of }
import ./testing/stored { pin_of, plan_of, store_plan }
import ./words { date, full_date }

with test_tabs

const widths = [360, 390, 430, 600, 768, 900, 1100, 1280, 1500, 1920]

// The buttons above the plates, whatever they say at the moment.
const take_advice = css(".notice .primary")
const pin = css("#pin")

const advice_line = ".notice:has(#advice)"

// A window of about this width and any height, with any plan, and perhaps a pin.
fn open_any(width: Int, edit rng: random.Rng) -> Screen {
  screen = open_screen(min(width + rng.below(30), 1920), 600 + rng.below(900))
  plan = random_waived_plan(rng.below(1000))
  pinned = [none, some(plan), some(random_waived_plan(rng.below(1000)))][rng.below(3)]
  store_plan(screen.tab, :own, plan)
  store_plan(screen.tab, :pin, pinned)

  // The notice of another tab's plan is there until the first change.
  if rng.below(2) == 0 {
    store_plan(screen.tab, :latest, Plan { ..plan, due: 11_000 })
  }

  screen.tab.reload()
  screen
}

// Presses a button at any height in the window, and gives where it was.
fn press_anywhere(screen: Screen, button: Str, edit rng: random.Rng) -> BoundingBox {
  tab = screen.tab
  tab.scroll_by(button, 0.0, F64(rng.below(1200) - 600))
  tab.hover(button)
  var box = tab.bounding_box(button)
  if screen.is_touch {
    // This step may scroll again.
    tab.finger_down(button, box.width / 2.0, box.height / 2.0)
    box = tab.bounding_box(button)
    tab.finger_up()
  } else {
    tab.pointer_down()
    tab.pointer_up()
  }

  wait(600ms)
  box
}

fn expect_no_other_control(screen: Screen, button: Str, was: BoundingBox) {
  tab = screen.tab
  inside = BoundingBox {
    x: was.x + 1.0,
    y: was.y + 1.0,
    width: was.width - 2.0,
    height: was.height - 2.0,
  }

  own = if tab.count(button) == 1 and tab.is_visible(button) {
    some(tab.bounding_box(button))
  } else {
    none
  }

  others = tab.bounding_boxes(css("button, input, a, #delays .picker, .toast"))
    .filter(box => box != own and box.overlaps(inside))
  expect (button, others) == (button, [])
}

fn expect_a_safe_press(screen: Screen, button: Str, edit rng: random.Rng) {
  expect_no_other_control(screen, button, press_anywhere(screen, button, edit rng))
}

// Second presses. Whatever a press changes, no other control comes to be where the button was.

test "a second press on Close or Reopen changes no other date" {
  set_time_limit(120s)
  (width, height) = each((1280, 800), (390, 844))
  screen = open_screen(width, height)
  (tab, group) = (screen.tab, "[data-place=warehouse]")
  dates = "{group} .holiday"
  enter(tab, "Days the ship is late", "17")
  tab.type("Another date when the warehouse is closed", "2027-03-16")
  screen.press_spot("Close the warehouse on this date", group)
  expect text_of(tab, dates) == "Tue 16 Mar 2027 | Fri 26 Mar 2027 | Mon 29 Mar 2027"
  expect total_of(tab) == "$9,675.00" and tab.count(css(".toast")) == 0
  screen.press_spot("Reopen the warehouse on Fri 26 Mar 2027", group)
  expect text_of(tab, dates) == "Tue 16 Mar 2027 | Mon 29 Mar 2027"
  expect total_of(tab) == "$9,675.00"
  screen.press_spot("Reopen the warehouse on Mon 29 Mar 2027", group, times: 1)
  expect text_of(tab, dates) == "Tue 16 Mar 2027" and total_of(tab) == "$6,715.00"
}

test "closing or reopening a date puts no other control in the button's place" {
  set_time_limit(120s)
  width = widths[each(0..widths.size)]
  var rng = random.new(width)
  screen = open_any(width, edit rng)
  tab = screen.tab
  for place in ["warehouse", "terminal"] {
    // With nothing typed, Close answers with a toast.
    close = "Close the {place} on this date"
    expect_a_safe_press(screen, close, edit rng)
    wait(10s)

    // Closing the terminal on the day of arrival changes the words above too.
    arrival = plan_of(tab).arrival()
    tab.type("Another date when the {place} is closed", "{date_of(arrival)}")
    expect_a_safe_press(screen, close, edit rng)
    dates = tab.texts(css("[data-place={place}] .holiday"))
    for listed in Set.of([full_date(arrival), dates[0], dates[dates.size - 1]]) {
      expect_a_safe_press(screen, "Reopen the {place} on {listed}", edit rng)
    }
  }
}

test "a second press on the search, or on the advice, leaves the pin and the dates alone" {
  set_time_limit(120s)
  width = each(360, 390, 430, 768, 1280)
  screen = open_screen(width, 844)
  tab = screen.tab
  screen.press_spot("Use 3 trucks", advice_line)
  expect total_of(tab) == "$4,210.00" and tab.count(css("#order .own, #comparison")) == 0
  tab.click("Back to the sample")
  tab.click("Pin this plan")
  screen.press_spot("Find a cheaper booking", advice_line)
  expect total_of(tab) == "$3,925.00"
  expect text_of(tab, "#comparison strong") == "Pinned at $5,075.00."
}

test "taking the advice doesn't scroll back to its words, and away from its button" {
  screen = open_screen(390, 844)
  tab = screen.tab
  tab.scroll_by("Use 3 trucks", 0.0, tab.bounding_box("Use 3 trucks").y - 5.0)
  before = tab.bounding_box("Find a cheaper booking")
  tab.tap("Use 3 trucks")
  expect (tab.bounding_box("Find a cheaper booking").y - before.y).abs() < 1.0
}

test "no button above the plates puts another control in its place" {
  set_time_limit(120s)
  width = widths[each(0..widths.size)]
  var rng = random.new(width + 1)
  screen = open_any(width, edit rng)
  tab = screen.tab
  for button in [take_advice, "Find a cheaper booking", "Swap the two", pin, take_advice, "Unpin"] {
    // The notice of another tab's plan comes just below these buttons.
    if button == "Unpin" { store_plan(tab, :latest, sample) }
    if tab.is_visible(button) { expect_a_safe_press(screen, button, edit rng) }
  }

  expect_a_safe_press(screen, "Use that plan instead", edit rng)
}

test "every press on one spot of + or − counts for that date, up to its limit" {
  set_time_limit(120s)
  (width, height) = each((360, 740), (390, 844), (430, 932), (1280, 800), (1920, 1080))
  below = each(0.0, -5.0, 5.0)
  screen = open_screen(width, height)
  (tab, field) = (screen.tab, "Trucks on Tue 16 Mar")
  (plus, row) = ("{field}: one more", "#order tr:has([aria-label='{field}'])")
  screen.press_spot(plus, row, times: 4, apart: 700ms, below: below)
  expect tab.value(field) == "6" and text_of(tab, "#order .own") == "Tue 16 Mar"
  expect total_of(tab) == "$3,925.00"
  screen.press_spot(plus, row, times: 4, apart: 700ms, below: below)
  expect tab.value(field) == "8" and text_of(tab, "#order .own") == "Tue 16 Mar"
  tab.click("Back to the sample")
  screen.press_spot("{field}: one fewer", row, times: 3, apart: 700ms, below: below)
  expect tab.value(field) == "0" and text_of(tab, "#order .own") == "Tue 16 Mar"
}

test "an order's + and − stay in place, and a press on any corner is for their date alone" {
  set_time_limit(120s)
  width = widths[each(0..widths.size)]
  var rng = random.new(width + 3)
  screen = open_any(width, edit rng)
  tab = screen.tab

  // With no dates, the first press adds the most to the page.
  var plan = plan_of(tab).flat(Trucks(2 + rng.below(6)))
  store_plan(tab, :own, plan)
  tab.reload()
  rows = order_for(Bill(plan).schedule)
  day = BookedDay(rows[rng.below(rows.size)].day)
  stepper = css(".stepper:has([aria-label='Trucks on {date(day)}'])")
  for (name, limit) in [("one more", 8), ("one fewer", 0)] {
    button = "Trucks on {date(day)}: {name}"
    was = press_anywhere(screen, button, edit rng)
    expect_no_other_control(screen, button, was)

    // These go on past the limit, where the browser may give a finger to the nearest live control.
    left = was.x - tab.bounding_box(stepper).x
    for press in 0..12 {
      now = tab.bounding_box(button)
      expect now.x == was.x and (now.y - was.y).abs() < 2.0
      x = left + if press % 2 == 0 { 2.0 } else { was.width - 2.0 }
      screen.press_at(stepper, x, if press % 4 < 2 { 2.0 } else { was.height - 2.0 })
      wait(700ms)
    }

    plan = plan.with_booking(day, limit)
    expect plan_of(tab) == plan and tab.count(css("input:focus")) == 0
  }
}

test "a second press on an unused date's × clears no other date" {
  set_time_limit(120s)
  screen = open_screen(each(360, 1280), 800)
  for day in ["Fri 12", "Mon 15", "Tue 16"] { enter(screen.tab, "Trucks on {day} Mar", "3") }
  enter(screen.tab, "Days the ship is late", "14")
  screen.press_spot("Clear Fri 12 Mar 2027", "#unused")
  expect screen.tab.count(css("#unused button")) == 2
  screen.press_spot("Clear Mon 15 Mar 2027", "#unused")
  expect screen.tab.texts(css("#unused li"))
    == ["Cleared: Mon 15 Mar 2027.", "Unused: 3 trucks on Tue 16 Mar 2027, before discharge."]
  enter(screen.tab, "Days the ship is late", "4")
  expect screen.tab.count(css("#unused li")) == 0
}

test "toasts make way for the search's button, stay in sight, and go back once she scrolls" {
  tab = open_screen(360, 740).tab
  tab.tap("Find a cheaper booking")
  expect tab.bounding_box("Undo").y < 100.0
  enter(tab, "Trucks", "9")
  toasts = tab.bounding_boxes(css(".toast"))
  expect toasts.size == 2 and toasts.all(toast => 0.0 <= toast.y < 200.0)
  tab.scroll_by(css("#reckoning"), 0.0, 300.0)
  expect tab.bounding_box("Undo").y > 600.0
}

// Presses that are made while typing.

test "a step follows on from a count that was typed and not yet entered" {
  tab = open_tab("/")
  tab.type("Containers", "20")
  tab.click("Containers: one more")
  expect tab.value("Containers") == "21"
}

test "a share that's still in its field is taken, and then the plan is pinned" {
  screen = open_screen(1100, 900)
  screen.tab.type("Share waived", "40")
  screen.press_spot("Pin this plan", advice_line, times: 1)
  expect total_of(screen.tab) == "$3,749.00"
  expect text_of(screen.tab, "#comparison strong") == "Pinned at $3,749.00."
}

test "the credit note doesn't move a button that's pressed with the share still in its field" {
  set_time_limit(120s)
  tab = open_tab("/")
  tab.resize(1400, 1000)
  tab.type("Share waived", "10")
  tab.point_at("Pin this plan", 20.0, 4.0)
  tab.pointer_down()
  tab.pointer_up()
  expect text_of(tab, "#comparison strong") == "Pinned at $4,743.50."
}

test "the advice is taken as it read, though an entry changes it or ends it during the press" {
  set_time_limit(120s)
  (field, text, total) =
    each(("Share waived", "40", "$3,874.00"), ("Days the ship is late", "17", "$7,445.00"))
  screen = open_screen(each(390, 1100), 900)
  screen.tab.type(field, text)
  screen.press_spot("Use 3 trucks", advice_line, times: 1)
  expect total_of(screen.tab) == total and screen.tab.value(css("input[aria-label=Trucks]")) == "3"
}

test "a share that's still in its field is taken, and then the plans are swapped" {
  screen = open_screen(1400, 1000)
  tab = screen.tab
  tab.click("Pin this plan")
  enter(tab, "Trucks", "3")
  tab.type("Share waived", "10")
  screen.press_spot("Swap the two", "#comparison", times: 1, below: -10.0)
  expect total_of(tab) == "$5,075.00"
    and text_of(tab, "#comparison strong") == "Pinned at $4,126.00."
}

test "an entry can be swapped with the pin, though there was nothing to swap until it was taken" {
  screen = open_screen(each(390, 1280), 844)
  tab = screen.tab
  tab.click("Pin this plan")
  tab.type("Share waived", "40")
  screen.press_spot("Swap the two", "#comparison", times: 1)
  expect total_of(tab) == "$5,075.00"
    and text_of(tab, "#comparison strong") == "Pinned at $3,749.00."
}

// Leaves an entry in a field, and gives the plan that it will make.
fn begin_an_entry(tab: BrowserTab, edit rng: random.Rng) -> Plan {
  var plan = plan_of(tab)
  match rng.below(3) {
    0 => {
      plan.waiver = (plan.waiver / 100 + 1 + rng.below(99)) % 100 * 100
      tab.type("Share waived", "{plan.waiver / 100}")
    }
    1 => {
      plan.delay = (plan.delay + 1 + rng.below(28)) % 29
      tab.type("Days the ship is late", "{plan.delay}")
    }
    else => {
      plan.due += 1 + rng.below(6)
      tab.type("Ship due", "{date_of(plan.due)}")
    }
  }

  plan
}

test "a press that's made while typing takes the entry, and then does what the button said" {
  set_time_limit(120s)
  width = widths[each(0..widths.size)]
  var rng = random.new(width + 2)
  screen = open_any(width, edit rng)
  tab = screen.tab

  var entered = begin_an_entry(tab, edit rng)
  expect_a_safe_press(screen, pin, edit rng)
  expect plan_of(tab) == entered and pin_of(tab) == entered

  pinned = plan_of(tab)
  enter(tab, "Containers", "{pinned.boxes % 40 + 1}")
  entered = begin_an_entry(tab, edit rng)
  expect_a_safe_press(screen, "Swap the two", edit rng)
  expect plan_of(tab) == pinned and pin_of(tab) == entered

  entered = begin_an_entry(tab, edit rng)
  if tab.is_visible(take_advice) {
    said = tab.texts(take_advice)[0].words().list()[1].to_int() else panic("it names a number")
    expect_a_safe_press(screen, take_advice, edit rng)
    expect plan_of(tab) == entered.flat(Trucks(said))
  } else {
    tab.press("enter")
  }

  entered = begin_an_entry(tab, edit rng)
  expect_a_safe_press(screen, "Find a cheaper booking", edit rng)
  expect plan_of(tab) == search(entered)
}

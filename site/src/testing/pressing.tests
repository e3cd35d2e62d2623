// Ways for the page tests to type, press and touch.
import test_tabs { BrowserTab, css, wait }

pub fn enter(tab: BrowserTab, field: Str, text: Str) {
  tab.type(css("input[aria-label=\"{field}\"]"), text)
  tab.press("enter")
}

// Plate III's drawing.
pub const plot = "Days of delay"

// How far across that drawing the middle of a delay's column is.
pub fn x_of(tab: BrowserTab, delay: Int) -> F64 {
  tab.bounding_box(plot).width * (F64(delay) + 0.5) / 29.0
}

// Puts two fingers on Plate III, and moves the second away to each of these distances in turn.
pub fn pinch(tab: BrowserTab, spreads: [F64]) {
  tab.finger_down(plot, 130.0, 100.0)
  tab.finger_down(plot, 170.0, 100.0, finger: 2)
  for spread in spreads { tab.finger_move(plot, 170.0 + spread, 100.0, finger: 2) }
  tab.finger_up(finger: 2)
  tab.finger_up()
}

// A tab that's pressed with a finger or a mouse, at a place and not on a control, so that the press
// lands on whatever has come to be there.
pub data Screen { tab: BrowserTab, is_touch: Bool }

pub fn Screen.press_at(self, target: Str, x: F64, y: F64) {
  if @is_touch {
    @tab.finger_down(target, x, y)
    @tab.finger_up()
  } else {
    @tab.point_at(target, x, y)
    @tab.pointer_down()
    @tab.pointer_up()
  }
}

// Presses the spot that's `below` pixels under a button's middle, and then the same spot again.
// A step scrolls to a target that isn't wholly in sight, so the spot is reached through `around`,
// which selects a small part of the page that has the button in it.
pub fn Screen.press_spot(
  self,
  button: Str,
  around: Str,
  times: Int = 2,
  apart: Duration = 600ms,
  below: F64 = 0.0,
) {
  part = css(around)
  @tab.hover(part)
  box = @tab.bounding_box(button)
  (x, y) = (box.x + box.width / 2.0, box.y + box.height / 2.0 + below)
  for _ in 0..times {
    origin = @tab.bounding_box(part)
    @press_at(part, x - origin.x, y - origin.y)
    wait(apart)
  }
}

// Keeps the button that was pressed last in its place on the screen, and uncovered, so that the
// rest of that press and any more on the same spot land on nothing else. A change can alter the
// height of almost anything above it, and the browser only makes up for what's out of sight.
//
// This holds a button up and down. The styles have to keep it from moving sideways.
import browser
import ./marks { Pane }
import ./toast_list { is_in_a_toast, lower_toasts, place_toasts }

// Where things were on the screen as the press began.
data Anchor { element: Element, bottom: F64 }
data Held { button: DOMRect, anchors: List<Anchor> }

var held: Held? = none

// It draws nothing.
pub view SteadyButtons() {
  task listen {
    await next_draw()
    document.on_pointerdown(event => hold(event), capture: true)
    document.on_keydown(_ => @held = none, capture: true)
    document.on_scroll(_ => notice_a_scroll(), capture: true)
    window.on_resize(_ => @held = none)

    // This hears of a redraw at once, even between the start of a press and its end.
    MutationObserver(_ => steady())
      .observe(document.element("body"), subtree: true, child_list: true, character_data: true)
    await sleep(forever)
  }
}

fn hold(event: browser.PointerEvent) {
  @held = none
  button = event.target?.as<Element>()?.closest("button") else return
  if is_in_a_toast(button) { return }

  // The button may go once it's pressed, so it's the element around it that's held. If its whole
  // notice goes, the one above is held, so that its buttons don't come down.
  notice = button.closest("[data-steady-may-go]")
  elements = [button.parent_element, notice?.previous_element_sibling]
  @held = Held {
    button: button.get_bounding_client_rect(),
    anchors: elements.filter_map(found => found.map(element => Anchor(element))),
  }
}

fn Anchor.new(element: Element) -> Anchor {
  Anchor { element, bottom: element.get_bounding_client_rect().bottom }
}

// How far down the screen it has moved.
fn Anchor.drift(self) -> F64 { @element.get_bounding_client_rect().bottom - @bottom }

fn Anchor.has_moved(self) -> Bool { @drift().abs() >= 1.0 }

fn held_anchor() -> Anchor? {
  (try @held).anchors.first_where(anchor => anchor.element.is_connected)
}

// The scrolling that's done here leaves the anchor in place, so any other is the reader's own.
fn notice_a_scroll() {
  if held_anchor() is some(anchor) and anchor.has_moved() { @held = none }
  if @held is none { lower_toasts() }
}

fn steady() {
  for pane in Pane.all { shift_up(pane, 0.0) }
  if held_anchor() is some(anchor) and anchor.has_moved() { put_back(anchor) }
  place_toasts(@held?.button)
}

table scroller(pane: Pane) -> Str {
  :margin => "[data-steady-pane=margin]"
  :page   => "html"
}

fn put_back(anchor: Anchor) {
  // In one column, the margin has no box of its own, and scrolls with the page.
  is_in_margin =
    anchor.element.closest(scroller(:margin)) is some(margin) and margin.client_height > 0
  pane = if is_in_margin { Pane.margin } else { Pane.page }
  document.element(scroller(pane)).scroll_by(top: anchor.drift(), behavior: :instant)
  if anchor.has_moved() { shift_up(pane, anchor.drift()) }
}

// This stands in for scrolling, at either end of a pane, until the next redraw.
fn shift_up(pane: Pane, pixels: F64) {
  document.element("[data-steady-last={pane.name}]").style.padding_bottom = "{max(pixels, 0.0)}px"
  document.element("[data-steady-first={pane.name}]").style.margin_top = "{-pixels}px"
}

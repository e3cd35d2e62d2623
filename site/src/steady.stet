// Keeps the button that was pressed last in its place on the screen, and uncovered, so that the
// rest of that press and any more on the same spot land on nothing else. A change can alter the
// height of almost anything above it, and the browser only makes up for what's out of sight.
//
// This holds a button up and down. The styles have to keep it from moving sideways.
import browser

// Where things were on the screen as the press began.
data Anchor { element: Element, bottom: F64 }
data Held { button: DOMRect, anchors: List<Anchor> }

var held: Held? = none

// It draws nothing.
pub view SteadyButtons() {
  task listen {
    await next_draw()
    document.on_pointerdown(event => hold(event), capture: true)
    document.on_keydown(_ => @held = none, capture: true)
    document.on_scroll(_ => notice_a_scroll(), capture: true)
    window.on_resize(_ => @held = none)

    // This hears of a redraw at once, even between the start of a press and its end.
    MutationObserver(_ => steady())
      .observe(document.element("body"), subtree: true, child_list: true, character_data: true)
    await sleep(forever)
  }
}

fn hold(event: browser.PointerEvent) {
  @held = none
  button = event.target?.as<Element>()?.closest("button:not(.toasts *)") else return

  // The button may go once it's pressed, so it's the element around it that's held. If its whole
  // notice goes, the one above is held, so that its buttons don't come down.
  elements = [button.parent_element, button.closest(".notice")?.previous_element_sibling]
  @held = Held {
    button: button.get_bounding_client_rect(),
    anchors: elements.filter_map(found => found.map(element => Anchor(element))),
  }
}

fn Anchor.new(element: Element) -> Anchor {
  Anchor { element, bottom: element.get_bounding_client_rect().bottom }
}

// How far down the screen it has moved.
fn Anchor.drift(self) -> F64 { @element.get_bounding_client_rect().bottom - @bottom }

fn Anchor.has_moved(self) -> Bool { @drift().abs() >= 1.0 }

fn held_anchor() -> Anchor? {
  (try @held).anchors.first_where(anchor => anchor.element.is_connected)
}

// The scrolling that's done here leaves the anchor in place, so any other is the reader's own.
fn notice_a_scroll() {
  if held_anchor() is some(anchor) and anchor.has_moved() { @held = none }
  if @held is none { lower_toasts() }
}

// The two things that scroll, each with the first and the last of its parts that may be shifted.
table Pane | scroller: Str | first: Str         | last: Str {
  margin   | ".margin"     | ".margin > header" | ".particulars"
  page     | "html"        | "#reckoning"       | ".appendix"
}

fn steady() {
  for pane in Pane.all { shift_up(pane, 0.0) }
  if held_anchor() is some(anchor) and anchor.has_moved() { put_back(anchor) }
  place_toasts()
}

fn put_back(anchor: Anchor) {
  // In one column, the margin has no box of its own, and scrolls with the page.
  is_in_margin = anchor.element.closest(".margin") is some(margin) and margin.client_height > 0
  pane = if is_in_margin { Pane.margin } else { Pane.page }
  document.element(pane.scroller).scroll_by(top: anchor.drift(), behavior: :instant)
  if anchor.has_moved() { shift_up(pane, anchor.drift()) }
}

// This stands in for scrolling, at either end of a pane, until the next redraw.
fn shift_up(pane: Pane, pixels: F64) {
  document.element(pane.last).style.padding_bottom = "{max(pixels, 0.0)}px"
  document.element(pane.first).style.margin_top = "{-pixels}px"
}

// Toasts that would cover the button go to the top of the window. They stay there until the reader
// scrolls, since a press that ends the hold may be meant for one of them.
fn place_toasts() {
  list = document.element(".toasts")
  if list.query_selector(".toast") is none { lower_toasts() }
  if list.style.bottom != "" { raise_toasts(list.get_bounding_client_rect().height) }

  button = @held?.button else return
  if covers(list, button) { lower_toasts() }
  if covers(list, button) {
    raise_toasts(min(list.get_bounding_client_rect().height, button.top))
  }
}

// The foot of the list is this many pixels from the top of the window.
fn raise_toasts(foot: F64) {
  document.element(".toasts").style.bottom = "calc(100% - {foot}px)"
}

fn lower_toasts() { document.element(".toasts").style.bottom = "" }

fn covers(list: Element, button: DOMRect) -> Bool {
  box = list.get_bounding_client_rect()
  box.left < button.right
    and button.left < box.right
    and box.top < button.bottom
    and button.top < box.bottom
}

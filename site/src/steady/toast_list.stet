// Draws the toasts, and keeps them off the button that's held.
import browser
import widgets/toasts

// Stet's widget gives the list the class "toasts", and each toast the class "toast".
pub view ToastList() {
  <toasts.ToastList/>
}

fn list() -> Element { document.element(".toasts") }

pub fn is_in_a_toast(element: Element) -> Bool { element.closest(".toasts") is not none }

// Toasts that would cover the button go to the top of the window. They stay there until the reader
// scrolls, since a press that ends the hold may be meant for one of them.
pub fn place_toasts(button: DOMRect?) {
  if list().query_selector(".toast") is none { lower_toasts() }

  // The list grows upward from its foot, so a raised one has to be moved as toasts come and go.
  if list().style.bottom != "" { raise_toasts(height()) }
  if button is some(box) and toasts_cover(box) { make_way_for(box) }
}

// The toasts may have been raised for an earlier button, and cover this one from there. So their
// usual place is tried first, and they're measured again.
fn make_way_for(button: DOMRect) {
  lower_toasts()
  if toasts_cover(button) { raise_toasts(min(height(), button.top)) }
}

// The foot of the list is this many pixels from the top of the window.
fn raise_toasts(foot: F64) { list().style.bottom = "calc(100% - {foot}px)" }

pub fn lower_toasts() { list().style.bottom = "" }

fn height() -> F64 { list().get_bounding_client_rect().height }

fn toasts_cover(button: DOMRect) -> Bool {
  box = list().get_bounding_client_rect()
  box.left < button.right
    and button.left < box.right
    and box.top < button.bottom
    and button.top < box.bottom
}

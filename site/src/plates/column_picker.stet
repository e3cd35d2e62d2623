// Lets a column of a drawing be chosen by a press, a drag or the arrow keys.
import page
import ./plate { is_shortcut }

// A press only tries columns until it's let go, since the browser doesn't say that a touch is a
// scroll or a pinch until it has moved. Once the press is over, the column that's tried is none.
pub view ColumnPicker(
  count: Int,
  chosen: Int,
  on.try_out: Int?,
  on.pick: Int,
  children: view(),
  ...div,
) {
  var id = page.uuid()
  var is_held = false

  // A second finger makes it a pinch, even if that one lands beside the drawing.
  task notice_a_second_finger {
    run while @is_held

    await Window.wait_for_press_outside("#picker-{@id}")
    let_go()
  }

  fn pick(column: Int) { on.pick(column.clamp(0, count - 1)) }

  fn column_under(pointer: PointerEvent) -> Int {
    (F64(count) * pointer.x / max(pointer.width, 1.0)).floor().to_int_clamped(0, count - 1)
  }

  fn press(pointer: PointerEvent) {
    if pointer.button != 0 { return }
    if @is_held and pointer.touch { return let_go() }
    @is_held = true

    // A finger may only be starting to scroll the page.
    if not pointer.touch { on.try_out(column_under(pointer)) }
  }

  fn drag(pointer: PointerEvent) {
    is_scrolling = pointer.touch and pointer.dy.abs() >= pointer.dx.abs()
    if @is_held and not is_scrolling { on.try_out(column_under(pointer)) }
  }

  fn lift(pointer: PointerEvent) {
    if @is_held { on.pick(column_under(pointer)) }
    let_go()
  }

  fn let_go() {
    @is_held = false
    on.try_out(none)
  }

  fn step(key: KeyEvent) {
    if is_shortcut(key) { return }
    match key.key {
      "ArrowLeft" | "ArrowDown" => pick(chosen - 1)
      "ArrowRight" | "ArrowUp" => pick(chosen + 1)
      "Home" => pick(0)
      "End" => pick(count - 1)
      else => return
    }

    key.prevent_default()
  }

  <div
    id="picker-{@id}"
    class="picker"
    role="slider"
    tabindex="0"
    aria-valuemin="0"
    aria-valuemax={count - 1}
    aria-valuenow={chosen}
    on.pointerdown={press(event)}
    on.pointermove={drag(event)}
    on.pointerup={lift(event)}
    on.pointercancel={let_go()}
    on.keydown={step(event)}
    ...
  >
    children()
  </div>
}

// Lets a column of a drawing be chosen by a press, a drag or the arrow keys.
import ./plate { is_shortcut }

pub view ColumnPicker(count: Int, chosen: Int, on.pick: Int, children: view(), ...div) {
  // While a press lasts, this is the column that was chosen before it.
  var before_press: Int? = none
  live is_held = @before_press is not none

  fn pick(column: Int) { on.pick(column.clamp(0, count - 1)) }

  fn pick_under(pointer: PointerEvent) {
    pick((F64(count) * pointer.x / max(pointer.width, 1.0)).floor().to_int_clamped(0, count))
  }

  fn press(pointer: PointerEvent) {
    if pointer.button != 0 { return }
    if not @is_held { @before_press = chosen }

    // A finger may only be starting to scroll the page, so it picks as it's lifted.
    if not pointer.touch { pick_under(pointer) }
  }

  fn drag(pointer: PointerEvent) {
    is_scrolling = pointer.touch and pointer.dy.abs() >= pointer.dx.abs()
    if @is_held and not is_scrolling { pick_under(pointer) }
  }

  fn lift(pointer: PointerEvent) {
    if @is_held and pointer.touch { pick_under(pointer) }
    @before_press = none
  }

  // The browser only says that a touch is a scroll or a pinch once it has moved, and so has picked.
  fn cancel() {
    if @before_press.take() is some(before) and before != chosen { pick(before) }
  }

  fn step(key: KeyEvent) {
    if is_shortcut(key) { return }
    match key.key {
      "ArrowLeft" | "ArrowDown" => pick(chosen - 1)
      "ArrowRight" | "ArrowUp" => pick(chosen + 1)
      "Home" => pick(0)
      "End" => pick(count - 1)
      else => return
    }

    key.prevent_default()
  }

  <div
    class="picker"
    role="slider"
    tabindex="0"
    aria-valuemin="0"
    aria-valuemax={count - 1}
    aria-valuenow={chosen}
    on.pointerdown={press(event)}
    on.pointermove={drag(event)}
    on.pointerup={lift(event)}
    on.pointercancel={cancel()}
    on.keydown={step(event)}
    ...
  >
    children()
  </div>
}

// Lets a column of a drawing be chosen by a press, a drag or the arrow keys.

pub view ColumnPicker(count: Int, chosen: Int, on.pick: Int, children: view(), ...div) {
  var is_held = false

  fn pick(column: Int) { on.pick(column.clamp(0, count - 1)) }

  fn pick_under(pointer: PointerEvent) {
    pick((F64(count) * pointer.x / max(pointer.width, 1.0)).floor().to_int_clamped(0, count))
  }

  fn press(pointer: PointerEvent) {
    if pointer.button != 0 { return }
    @is_held = true

    // A finger may only be starting to scroll the page, so it picks as it's lifted.
    if not pointer.touch { pick_under(pointer) }
  }

  fn drag(pointer: PointerEvent) {
    is_scrolling = pointer.touch and pointer.dy.abs() >= pointer.dx.abs()
    if @is_held and not is_scrolling { pick_under(pointer) }
  }

  fn lift(pointer: PointerEvent) {
    if @is_held and pointer.touch { pick_under(pointer) }
    @is_held = false
  }

  fn step(key: KeyEvent) {
    match key.key {
      "ArrowLeft" | "ArrowDown" => pick(chosen - 1)
      "ArrowRight" | "ArrowUp" => pick(chosen + 1)
      "Home" => pick(0)
      "End" => pick(count - 1)
      else => return
    }

    key.prevent_default()
  }

  <div
    class="picker"
    role="slider"
    tabindex="0"
    aria-valuemin="0"
    aria-valuemax={count - 1}
    aria-valuenow={chosen}
    on.pointerdown={press(event)}
    on.pointermove={drag(event)}
    on.pointerup={lift(event)}
    on.pointercancel={@is_held = false}
    on.keydown={step(event)}
    ...
  >
    children()
  </div>
}

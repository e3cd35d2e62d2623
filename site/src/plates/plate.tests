import test_tabs { css, open_tab }
import ../testing/reading { text_of }

test "the keys reach every caption that a mouse can" with test_tabs {
  set_time_limit(120s)
  (plate, choices) = each(("#ribbons", 14), ("#mounting", 12), ("#delays", 29))
  (drawing, caption) = (css("{plate} .drawing"), "{plate} .caption")
  tab = open_tab("/")

  // The clicks go from corner to corner, which crosses every row and every column.
  var clicked = Set<Text>()
  area = tab.bounding_box(drawing)
  for step in 0..2 * choices {
    share = (F64(step) + 0.5) / F64(2 * choices)
    tab.point_at(drawing, area.width * share, area.height * share)
    for _ in 0..2 {
      tab.pointer_down()
      tab.pointer_up()
      clicked.add(text_of(tab, caption))
    }
  }

  var keyed = Set<Text>()
  for key in List.filled(choices, "down") + List.filled(choices, "up") + ["escape"] {
    tab.press_in(css("{plate} [tabindex]"), key)
    keyed.add(text_of(tab, caption))
  }

  expect clicked.size >= choices
  for text in clicked { expect keyed.has(text) }
}

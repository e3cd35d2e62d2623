import test_tabs { open_tab }
import ./testing/reading { text_of }

test "the reckoning gives the total and its parts" with test_tabs {
  tab = open_tab("/")
  expect text_of(tab, "#reckoning .figure") == "$5,075.00 | $3,315.00 | $0.00 | $0.00 | $1,760.00"
}

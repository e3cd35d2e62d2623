import test_tabs { css, open_tab }
import ../testing/reading { extent_of, text_of, total_of }

test "the table prices each number of trucks, and a row can be tried" with test_tabs {
  tab = open_tab("/")
  expect text_of(tab, "#trucks tbody tr:nth-child(4) > :not(:has(.bar))")
    == "4 trucks | $4,430.00 | $240.00 | $1,050.00 | $720.00 | $2,420.00 | $7,590.00 | 3 days"
  expect text_of(tab, "#trucks .best") == "$4,210.00"
  expect extent_of(tab, "#trucks tbody tr:nth-child(4) .detention", 100) == "1.1 to 6.0"
  tab.click("8 trucks")
  expect total_of(tab) == "$6,215.00" and tab.attribute("8 trucks", "aria-pressed") == "true"
}

test "the rows can be sorted by their totals, and keep that order when one is tried"
    with test_tabs {
  tab = open_tab("/")
  tab.click(css("#trucks th button", text: "Total"))
  by_total = [3, 4, 2, 5, 6, 7, 8, 1].map(trucks => trucks.with_noun("truck", "trucks"))
  expect tab.texts(css("#trucks tbody button")) == by_total
  totals = tab.texts(css("#trucks tbody tr > :nth-child(2)"))
  expect totals.first() == "$4,210.00" and totals.last() == "$21,542.50"
  tab.click("4 trucks")
  expect total_of(tab) == "$4,430.00" and tab.texts(css("#trucks tbody button")) == by_total
}

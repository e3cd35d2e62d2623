import test_tabs { css, open_tab }
import ./testing/pressing { enter }
import ./testing/reading { parts_of, plate_totals, text_of, total_of }

with test_tabs

const title = "When the Free Days End"

test "the example in README.md runs as shown" {
  set_time_limit(120s)
  tab = open_tab("/")
  expect total_of(tab) == "$5,075.00" and parts_of(tab).starts_with("$3,315.00 |")
  expect text_of(tab, "#advice")
    .starts_with("Book 3 trucks. With the ship 4 days late, that saves $865.00.")
  tab.click("Pin this plan")
  tab.click("Use 3 trucks")
  expect total_of(tab) == "$4,210.00" and parts_of(tab).starts_with("$840.00 | $675.00 |")
  expect tab.count(css(".ribbon .pinned-inside")) == 14
  tab.click("Find a cheaper booking")
  expect total_of(tab) == "$3,925.00" and tab.value("Trucks on Tue 16 Mar") == "6"
  expect tab.has_text(css("#ribbons .caption"), "The terminal’s free days end on Tue 16 Mar.")
  tab.click("Copy the order")
  expect tab.copied()?.lines().first() == "Fri 12 Mar 2027: 2 trucks, 2 full out, 0 empty back"
}

test "the plates still agree after random use, and the tab keeps its title throughout" {
  set_time_limit(120s)
  tab = open_tab("/")
  always(() => tab.title() == title, () => tab.run_random_steps(40))
  tab.press_in("Day of the bill", "end")
  expect plate_totals(tab) == List.filled(3, total_of(tab))
}

test "the page fits a phone, a tablet and a desk, even with a bill in the millions" {
  set_time_limit(120s)
  tab = open_tab("/")
  tab.click("Pin this plan")
  enter(tab, "Containers", "40")
  enter(tab, "Trucks", "1")
  enter(tab, "Demurrage, last band: daily rate", "9999.99")
  for width in [360, 768, 920, 1280] {
    tab.resize(width, 800)
    expect (width, tab.overflows_horizontally(css("html"))) == (width, false)
  }
}

test "the tab has the page's own title" {
  tab = open_tab("/")
  expect tab.title() == title
  enter(tab, "Share waived", "40")
  expect tab.title() == title
  tab.click("Find a cheaper booking")
  expect tab.title() == title
  tab.reload()
  expect tab.title() == title
}

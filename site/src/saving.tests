import json
import random
import test_tabs { css, open_blank_tab, open_tab }
import ./testing/pressing { enter }
import ./testing/reading { text_of, total_of }
import ./testing/stored { store_text, stored_text }

with test_tabs

test "the plan and the pin outlast a reload" {
  tab = open_tab("/")
  tab.click("Pin this plan")
  tab.click("Use 3 trucks")
  tab.reload()
  expect total_of(tab) == "$4,210.00" and tab.has_text(css("#comparison"), "Pinned at $5,075.00.")
  tab.click("Unpin")
  tab.reload()
  expect tab.count(css("#comparison")) == 0
}

test "two tabs share the pin, and each keeps the plan that it's trying" {
  (first, second) = (open_tab("/"), open_tab("/"))
  enter(first, "Trucks", "3")
  enter(second, "Trucks", "4")
  first.click("Pin this plan")
  expect total_of(first) == "$4,210.00"
  expect second.has_text(css("#comparison"), "Pinned at $4,210.00. This plan costs $220.00 more.")
}

test "a tariff outlasts a reload, though another tab has been used since it was typed" {
  (first, second) = (open_tab("/"), open_tab("/"))
  enter(first, "A truck’s round trip", "333")
  second.click("Trucks: one more")
  first.reload()
  expect first.value("A truck’s round trip") == "333.00"
}

test "however tabs take turns, none loses its plan, or replaces the saved one without warning" {
  set_time_limit(120s)
  field = "A truck’s round trip"
  var rng = random.new(each(0..3))
  var tabs = List.filled_by(3, _ => open_tab("/"))
  var rates = List.filled(3, 110), latest = 110
  for step in 0..14 {
    at = rng.below(3)
    match rng.below(5) {
      0 => tabs[at].reload()
      1 => {
        tabs[at].close()
        tabs[at] = open_tab("/")
        rates[at] = latest
      }
      2 if rates[at] != latest => {
        tabs[at].click("Use that plan instead")
        rates[at] = latest
      }
      else => {
        enter(tabs[at], field, "{step}.00")
        rates[at] = step
        latest = step
      }
    }

    expect tabs.map(tab => tab.value(field)) == rates.map(rate => "{rate}.00")
    expect tabs.map(tab => tab.is_visible(css("#other-tab"))) == rates.map(rate => rate != latest)
  }

  for tab in tabs { tab.reload() }
  expect tabs.map(tab => tab.value(field)) == rates.map(rate => "{rate}.00")
  expect open_tab("/").value(field) == "{latest}.00"
}

test "a saved plan that's damaged or impossible gives way to the sample" {
  set_time_limit(120s)
  saved = json.encode(Plan { ..sample, delay: 0 })
  whole_week = `["monday","tuesday","wednesday","thursday","friday","sunday"]`
  damaged = each(
    saved.replace(",", ""),
    saved.replace(`"trucks":2`, `"trucks":0`),
    saved.replace(`["sunday"]`, whole_week),
    saved.replace(`"bookings":[]`, `"bookings":[[20893,9]]`),
  )
  tab = open_blank_tab()
  store_text(tab, :latest, damaged)
  store_text(tab, :own, damaged)
  tab.visit("/")
  expect total_of(tab) == "$5,075.00"
  store_text(tab, :latest, saved)
  expect total_of(open_tab("/")) == "$3,585.00"
}

test "a saved pin that's impossible is passed over without a word" {
  tab = open_tab("/")
  enter(tab, "Trucks", "3")
  tab.click("Pin this plan")
  saved = stored_text(tab, :pin) else panic("the pin is saved")
  store_text(tab, :pin, saved.replace(`"trucks":3`, `"trucks":9`))
  tab.reload()
  expect total_of(tab) == "$4,210.00" and tab.is_visible("Pin this plan")
  expect tab.count(css("#comparison, #other-tab, .toast")) == 0
  expect text_of(tab, "[role=alert]") == ""
}

// The sample, as the page saved it before there were bookings or waivers.
const old_sample = `{"due":20885,"delay":4,"boxes":14,"trucks":2,"trip_rate":11000,"unloading":2,`
  + `"yard_places":8,"yard_rate":2250,"demurrage":{"free_days":5,"first_days":3,`
  + `"first_rate":12000,"second_days":4,"second_rate":19250,"last_rate":27500},`
  + `"detention":{"free_days":4,"first_days":3,"first_rate":7500,"second_days":4,`
  + `"second_rate":12500,"last_rate":18000},"calendar":{"terminal":{"weekdays":["sunday"],`
  + `"dates":[20903]},"warehouse":{"weekdays":["saturday","sunday"],"dates":[20903,20906]}}}`

test "a plan and a pin that were saved before there were bookings still open" {
  expect json.decode<Plan>(old_sample) == sample

  // These aren't the sample, which is what the page would show if it couldn't read them.
  tab = open_blank_tab()
  store_text(tab, :latest, old_sample.replace(`"delay":4`, `"delay":0`))
  store_text(tab, :pin, old_sample.replace(`"trucks":2`, `"trucks":3`))
  tab.visit("/")
  expect total_of(tab) == "$3,585.00" and tab.has_text(css("#comparison"), "Pinned at $4,210.00.")
  store_text(tab, :own, old_sample)
  tab.reload()
  expect total_of(tab) == "$5,075.00" and tab.is_disabled("Clear all dates")
}

test "a plan and a pin that were saved before there were waivers open with nothing waived" {
  saved = old_sample.replace(`"trucks":2,`, `"trucks":2,"bookings":[[20893,6]],`)
  tab = open_blank_tab()
  store_text(tab, :latest, saved)
  store_text(tab, :pin, saved)
  tab.visit("/")
  expect total_of(tab) == "$3,925.00" and tab.value("Share waived") == "0.00"
  expect tab.has_text(css("#comparison"), "Pinned at $3,925.00.")
    and tab.is_disabled("Swap the two")
}

test "the page works when nothing can be saved" {
  tab = open_tab("/")
  tab.set_storage_full(true)
  tab.click("Pin this plan")
  tab.click("Use 3 trucks")
  expect tab.has_text(css("#comparison"), "Pinned at $5,075.00. This plan costs $865.00 less.")
}

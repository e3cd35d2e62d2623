// Every figure on the page is the plain model's.
import test_tabs
import ./rules/trials { extreme_plan, random_booked_plan, random_plan, random_waived_plan, winter }
import ./testing/expecting { expect_figures }
import ./testing/opening { open_plan }

with test_tabs

test "the page has the model's figures for a plan that shares nothing with the sample" {
  set_time_limit(120s)
  expect_figures(open_plan(winter), winter)
}

test "the page has the model's figures for random plans" {
  set_time_limit(120s)
  plan = random_plan(each(0..16))
  expect_figures(open_plan(plan), plan)
}

test "the page has the model's figures for random plans with bookings" {
  set_time_limit(120s)
  plan = random_booked_plan(each(20..26))
  expect_figures(open_plan(plan), plan)
}

test "the page has the model's figures for random plans with a share waived" {
  set_time_limit(120s)
  plan = random_waived_plan(each(30..34))
  expect_figures(open_plan(plan), plan)
}

test "the page has the model's figures for the longest and dearest plan" {
  set_time_limit(120s)
  expect_figures(open_plan(extreme_plan()), extreme_plan())
}

// The two changes that replace all of the forwarder's dates, a flat number and a search, and the
// toast that offers to undo them.
import widgets/toasts
import ./last_step { last_step }
import ./rules/bill { cost }
import ./rules/plan { Plan, Trucks }
import ./rules/search { search }
import ./words { money, truck_count }

// The plan that had her dates, and what she's told about the change.
data Rebooking { before: Plan, news: Text }

pub helper rebooking(plan: Plan, on.change: Plan) {
  // After another change, Undo would lose that too.
  live last = last_step<Rebooking>(plan, :until_the_next_change)

  task offer_undo {
    run while @last.remembered is some(change)

    if await toasts.show_with_button(change.news, "Undo", duration: 0s) { on.change(change.before) }
  }

  fn rebook(after: Plan, news: Str) {
    @last.remember(Rebooking { before: plan, news }, leaving: after)
    on.change(after)
  }

  pub fn book_flat(trucks: Trucks) {
    if plan.bookings.is_empty() {
      on.change(Plan { ..plan, trucks })
    } else {
      rebook(plan.flat(trucks), "Your dates are cleared, and every day has {truck_count(trucks)}.")
    }
  }

  pub fn find_cheaper() {
    found = search(plan)
    saving = cost(plan) - cost(found)
    if saving == 0 {
      toasts.show("The search found nothing cheaper, so nothing has changed.")
    } else {
      rebook(found, "The search saved {money(saving)}.")
    }
  }
}

// The forwarder's answer: how many trucks to book.
import ./rules/bill { Bill }
import ./rules/fleets { Fleet, cheapest, wins }
import ./rules/plan { max_trucks }
import ./words { lateness, money, truck_count }

pub view Advice(bill: Bill, fleets: [Fleet], on.book: Int, on.search) {
  // The button goes once it's pressed, so the focus needs somewhere else to be.
  fn accept(trucks: Int) {
    on.book(trucks)
    Window.focus("advice")
  }

  plan = bill.schedule.plan
  best = cheapest(fleets, plan.delay)
  saving = bill.total() - best.total(plan.delay)
  is_flat = plan.bookings.is_empty()
  is_taken = is_flat and best.trucks == plan.trucks

  <p id="advice" tabindex="-1">
    <strong>
      if saving < 0 { "Keep your booking. " } else { "Book {truck_count(best.trucks)}. " }
    </strong>
    "With the ship {lateness(plan.delay)}, "
    if saving < 0 {
      "it beats the best flat number, {truck_count(best.trucks)}, by {money(-saving)}. "
    } else if is_taken {
      "no other number up to {max_trucks} costs less. "
    } else if saving > 0 {
      "that saves {money(saving)}. "
    } else if is_flat {
      "that costs the same as {plan.trucks}. "
    } else {
      "that costs the same as your booking. "
    }
    <a href="#trucks">
      "Of 1 to {max_trucks} trucks, "
      if saving < 0 { "{best.trucks} is " } else { "it’s " }
      "cheapest on {wins(best, fleets)} of {best.outcomes.size} arrival days."
    </a>
  </p>
  if saving >= 0 and not is_taken {
    <button class="primary" on.click={accept(best.trucks)}>"Use {truck_count(best.trucks)}"</button>
  }
  <button on.click={on.search()}>"Find a cheaper booking"</button>
}

// The forwarder's answer: how many trucks to book.
import ./rules/fleets { Fleet, cheapest, in_use, wins }
import ./rules/plan { Plan, max_trucks }
import ./words { lateness, money, truck_count }

pub view Advice(plan: Plan, fleets: [Fleet], on.book: Int) {
  best = cheapest(fleets, plan.delay)
  saving = in_use(fleets, plan).total(plan.delay) - best.total(plan.delay)

  <p id="advice">
    <strong>"Book {truck_count(best.trucks)}. "</strong>
    "With the ship {lateness(plan.delay)}, "
    if best.trucks == plan.trucks {
      "no other number up to {max_trucks} costs less. "
    } else if saving == 0 {
      "that costs the same as {plan.trucks}. "
    } else {
      "that saves {money(saving)}. "
    }
    <a href="#trucks">
      "Of 1 to {max_trucks} trucks, "
      "it’s cheapest on {wins(best, fleets)} of {best.outcomes.size} arrival days."
    </a>
  </p>
  <button class="primary" disabled={best.trucks == plan.trucks} on.click={on.book(best.trucks)}>
    "Use {truck_count(best.trucks)}"
  </button>
}

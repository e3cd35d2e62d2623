// The forwarder's answer: how many trucks to book.
import ./rules/bill { Bill }
import ./rules/fleets { Fleet, cheapest, wins }
import ./rules/plan { max_trucks }
import ./steady/marks { absorbs_taps }
import ./words { lateness, money, truck_count }

pub view Advice(bill: Bill, fleets: [Fleet], on.book: Int, on.search, children: view()) {
  // The button goes once it's pressed, so the focus needs somewhere else to be.
  fn accept(trucks: Int) {
    on.book(trucks)
    Window.focus("advice")
  }

  plan = bill.schedule.plan
  best = cheapest(fleets, plan.delay)
  saving = bill.total() - best.total(plan.delay)
  is_flat = plan.bookings.is_empty()
  is_taken = is_flat and best.trucks == plan.trucks

  <p id="advice" tabindex="-1">
    <strong>
      if saving < 0 { "Keep your booking. " } else { "Book {truck_count(best.trucks)}. " }
    </strong>
    "With the ship {lateness(plan.delay)}, "
    if saving < 0 {
      "it beats the best flat number, {truck_count(best.trucks)}, by {money(-saving)}. "
    } else if is_taken {
      "no other number up to {max_trucks} costs less. "
    } else if saving > 0 {
      "that saves {money(saving)}. "
    } else if is_flat {
      "that costs the same as {plan.trucks}. "
    } else {
      "that costs the same as your booking. "
    }
    <a href="#trucks">
      "Of 1 to {max_trucks} trucks, "
      if saving < 0 { "{best.trucks} is " } else { "it’s " }
      "cheapest on {wins(best, fleets)} of {best.outcomes.size} arrival days."
    </a>
  </p>
  <div class="buttons">
    <Offer
      trucks={if saving >= 0 and not is_taken { some(Int(best.trucks)) } else { none }}
      on.accept={accept(value)}
    />
    <button on.click={on.search()}>"Find a cheaper booking"</button>
    children()
  </div>
}

// The offer keeps its room when there's none, so that the other buttons stay where they are.
view Offer(trucks: Int?, on.accept: Int) {
  // A press first takes any entry that's being typed, which may change the advice or end it. The
  // button keeps to what it said until the press is over.
  var pressed: Int? = none

  fn accept(offered: Int) {
    @pressed = none
    on.accept(offered)
  }

  <div class="offer" tabindex={absorbs_taps}>
    if (if @pressed is none { trucks } else { @pressed }) is some(offered) {
      <button
        class="primary"
        on.mousedown={if event.button == 0 { @pressed = offered }}
        on.mouseleave={@pressed = none}
        on.click={accept(offered)}
      >
        "Use {truck_count(offered)}"
      </button>
    }
  </div>
}

// The pinned plan, and how the plan in hand differs from it.
import icons { Icon }
import ./differences { differences }
import ./rules/bill { Bill }
import ./words { money }

pub view Comparison(bill: Bill, pinned: Bill, on.swap, on.unpin) {
  changes = differences(pinned.schedule.plan, bill.schedule.plan)

  <section id="comparison" class="notice" data-steady-may-go aria-label="The pinned plan">
    <p>
      <Icon name={icons.pin}/>
      <strong>" Pinned at {money(pinned.total())}. "</strong>
      if changes.is_empty() {
        "Now change something, and the pinned plan stays on the plates in green."
      } else {
        "This plan costs {gap(bill.total() - pinned.total())}. "
        <em>"{changes.join("; ")}."</em>
      }
    </p>
    <div class="buttons">
      <button on.click={on.swap()} disabled={changes.is_empty()}>"Swap the two"</button>
      <button on.click={on.unpin()}>"Unpin"</button>
    </div>
  </section>
}

fn gap(cents: Int) -> Text {
  if cents == 0 { return "the same" }
  if cents > 0 { "{money(cents)} more" } else { "{money(-cents)} less" }
}

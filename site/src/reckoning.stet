// The total and its four parts, which are also the key to the plates' colors.
import ./rules/bill { Bill }
import ./rules/charges { Charge }
import ./words { money, signed_money }

table gloss(charge: Charge) -> Str {
  :demurrage => "overstay at the terminal"
  :detention => "kept too long outside"
  :storage   => "nights waiting full"
  :haulage   => "the trucks’ round trips"
}

pub view Reckoning(bill: Bill, pinned: Bill?, ...section) {
  <section id="reckoning" aria-label="The reckoning" ...>
    <dl>
      <div class="total">
        <dt class="capitals">"This plan costs"</dt>
        <dd class="figure" aria-live="polite">{money(bill.total())}</dd>
      </div>
      for charge in Charge.all {
        is_credited = charge == :demurrage and bill.credit_note() > 0
        <div class="part">
          <dt class="capitals">
            <svg width="12" height="12" aria-hidden="true">
              <rect class="inked {charge.name} second" width="12" height="12"/>
            </svg>
            {charge.title}
          </dt>
          <dd class="figure">{money(bill.owed.get(charge))}</dd>
          if pinned is some(other) and other.owed.get(charge) != bill.owed.get(charge) {
            <dd class="change">{signed_money(bill.owed.get(charge) - other.owed.get(charge))}</dd>
          } else if not is_credited {
            <dd class="gloss">{gloss(charge)}</dd>
          }
          // It takes the gloss's line, so that the buttons below don't move away from a click.
          if is_credited {
            <dd id="credit-note" class="gloss">
              "after a credit note of {money(bill.credit_note())}"
            </dd>
          }
        </div>
      }
    </dl>
  </section>
}

// The total again, which stays in sight while the controls beside it are scrolled.
pub view RunningTotal(bill: Bill) {
  <p class="running-total" aria-hidden="true">"This plan costs " <b>{money(bill.total())}</b></p>
}

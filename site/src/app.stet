import icons { Icon }
import storage
import widgets/toasts
import ./advice { Advice }
import ./comparison { Comparison }
import ./controls/controls { Particulars, Suppositions }
import ./masthead { Masthead }
import ./notes { Notes }
import ./plates/delays { Delays }
import ./plates/inks { Inks }
import ./plates/mounting { Mounting }
import ./plates/ribbons { Ribbons }
import ./plates/scale { Columns, Timeline }
import ./reckoning { Reckoning, RunningTotal }
import ./rules/bill { Bill }
import ./rules/calendar { PlanDay }
import ./rules/fleets { by_trucks, in_use, on_time, terms_of }
import ./rules/outlook { by_delay }
import ./rules/plan { Delay, Plan, Trucks, sample }
import ./rules/search { cost, search }
import ./steady { SteadyButtons }
import ./tables/order { Order }
import ./tables/timetable { Timetable }
import ./tables/trucks { TruckTable }
import ./words { money, truck_count }

live saved_plan = storage.slot("plan", sample)
live tab_plan = storage.slot("tab-plan", sample, area: :tab)
live saved_pin = storage.slot<Plan?>("pinned", none)

// Each tab tries a plan of its own, and a new tab starts from the one that was changed last.
var plan = @tab_plan.found else @saved_plan.value
live pinned = @saved_pin.value

task save_plan {
  restart on @plan

  // This runs as the page loads too, and a reload mustn't replace a newer plan from another tab.
  if @tab_plan.found is some(before) and before != @plan { @saved_plan.set(@plan) }
  @tab_plan.set(@plan)
}

// A drag and a date that's being typed pass through values that she may not keep. Those are shown,
// but stay out of the plan, since any change to that is saved and ends Undo.
var tried_delay: Delay? = none
var tried_due: PlanDay? = none
live shown = Plan { ..@plan, delay: @tried_delay else @plan.delay, due: @tried_due else @plan.due }

live bill = Bill(@shown)

live terms = terms_of(@shown)
live fleets = by_trucks(@terms)
live plan_on_time = on_time(@shown)
live outcomes = in_use(@fleets, @plan_on_time)

live pinned_bill = @pinned.map(other => Bill(other))
live pinned_outcomes = @pinned.map(other => by_delay(other)) else []

// No proof says that the rules are handed the right plan, so page tests check it after each event.
tested claim @bill.schedule.plan == @shown and @outcomes[@shown.delay].owed == @bill.owed

tested claim Plan {
  ..@terms,
  delay: @shown.delay,
  trucks: @shown.trucks,
  bookings: @shown.bookings,
} == @shown

tested claim if @pinned_bill is some(other) {
  @pinned == other.schedule.plan and @pinned_outcomes[other.schedule.plan.delay].owed == other.owed
}

// The first two plates are wide enough for whichever plan lasts longer.
live timeline = Timeline {
  first_day: @bill.schedule.first_day,
  columns: Columns { count: max(@bill.running.size, @pinned_bill?.running.size else 0) },
}

// A change that took the forwarder's dates away, and what she's told about it.
data Rebooking { before: Plan, news: Text }

var rebooking: Rebooking? = none

fn rebook(after: Plan, news: Str) {
  @rebooking = Rebooking { before: @plan, news }
  @plan = after
}

// The offer ends with the next change, which Undo would otherwise lose.
task offer_undo {
  restart on @plan

  change = @rebooking.take() else return
  if await toasts.show_with_button(change.news, "Undo", duration: 0s) { @plan = change.before }
}

fn book_flat(trucks: Trucks) {
  if @plan.bookings.is_empty() {
    @plan.trucks = trucks
  } else {
    rebook(@plan.flat(trucks), "Your dates are cleared, and every day has {truck_count(trucks)}.")
  }
}

fn find_cheaper() {
  found = search(@plan)
  saving = cost(@plan) - cost(found)
  if saving == 0 {
    toasts.show("The search found nothing cheaper, so nothing has changed.")
  } else {
    rebook(found, "The search saved {money(saving)}.")
  }
}

fn swap() {
  other = @pinned else return
  @saved_pin.set(@plan)
  @plan = other
}

fn unpin() {
  @saved_pin.set(none)
  Window.focus("pin")
}

view Page() {
  <div class="almanac light">
    <Inks/>
    <div class="margin">
      <Masthead boxes={@plan.boxes}/>
      <Suppositions plan={edit @plan} shown={@shown}/>
      <div class="particulars">
        <RunningTotal bill={@bill}/>
        <Particulars plan={edit @plan} shown={@shown} tried_due={edit @tried_due}/>
      </div>
    </div>
    <main>
      <Reckoning bill={@bill} pinned={@pinned_bill}/>
      <div class="notice">
        <Advice bill={@bill} fleets={@fleets} on.book={book_flat(value)} on.search={find_cheaper()}>
          <button id="pin" on.click={@saved_pin.set(@plan)}>
            <Icon name={icons.pin}/>
            if @pinned is none { "Pin this plan" } else { "Pin this instead" }
          </button>
        </Advice>
      </div>
      if @pinned_bill is some(other) {
        <Comparison bill={@bill} pinned={other} on.swap={swap()} on.unpin={unpin()}/>
      }
      if @tab_plan.found is some(own) and @saved_plan.found is some(latest) and latest != own {
        <div id="other-tab" class="notice">
          <p>"Another tab has saved a different plan. A change here will be saved in its place."</p>
          <button on.click={@plan = latest}>"Use that plan instead"</button>
        </div>
      }
      <div class="plates">
        <Ribbons
          bill={@bill}
          pinned={@pinned_bill?.schedule.journeys else []}
          timeline={@timeline}
        />
        <Mounting bill={@bill} pinned={@pinned_bill} timeline={@timeline}/>
        <Delays
          plan={@shown}
          outcomes={@outcomes}
          pinned={@pinned_outcomes}
          on.try_out={@tried_delay = value}
          on.pick={@plan.delay = value}
        />
      </div>
      <div class="appendix">
        <Order bill={@bill} plan={edit @plan} on.clear={book_flat(@plan.trucks)}/>
        <TruckTable plan={@shown} fleets={@fleets} on.book={book_flat(value)}/>
        <Timetable bill={@bill}/>
        <Notes/>
      </div>
    </main>
    <toasts.ToastList/>
    <SteadyButtons/>
  </div>
}

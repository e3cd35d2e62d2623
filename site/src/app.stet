import widgets/toasts
import ./advice { Advice }
import ./comparison { Comparison }
import ./controls/controls { Arrival, Particulars, Shipment, StartOver, Suppositions }
import ./masthead { Masthead }
import ./notes { Notes }
import ./pin { PinButton }
import ./plates/delays { Delays }
import ./plates/inks { Inks }
import ./plates/mounting { Mounting }
import ./plates/ribbons { Ribbons }
import ./plates/scale { Columns, Timeline }
import ./reckoning { Reckoning, RunningTotal }
import ./rules/bill { Bill }
import ./rules/fleets { by_trucks, in_use, on_time, terms_of }
import ./rules/plan { Plan, Trucks, sample }
import ./rules/search { cost, search }
import ./saving { OtherTab, opening_plan, save }
import ./steady { SteadyButtons }
import ./tables/order { Order }
import ./tables/timetable { Timetable }
import ./tables/trucks { TruckTable }
import ./tried { Tried }
import ./words { money, truck_count }

// Every change is made to `plan`, which is what's saved, pinned, searched from and undone. Every
// figure is drawn from `shown`, which is the same but for a delay or a date that's being tried.
var plan = opening_plan()
var tried = Tried {}
live shown = @tried.laid_over(@plan)

task save_plan {
  restart on @plan

  save(@plan)
}

live bill = Bill(@shown)

live terms = terms_of(@shown)
live fleets = by_trucks(@terms)
live plan_on_time = on_time(@shown)
live outcomes = in_use(@fleets, @plan_on_time)

// No proof says that the rules are handed the right plan, so page tests check it after each event.
tested claim @bill.schedule.plan == @shown and @outcomes[@shown.delay].owed == @bill.owed

tested claim Plan {
  ..@terms,
  delay: @shown.delay,
  trucks: @shown.trucks,
  bookings: @shown.bookings,
} == @shown

// The first two plates are wide enough for whichever plan lasts longer.
live timeline = Timeline {
  first_day: @bill.schedule.first_day,
  columns: Columns { count: max(@bill.running.size, pin.bill?.running.size else 0) },
}

// A change that took the forwarder's dates away, and what she's told about it.
data Rebooking { before: Plan, news: Text }

var rebooking: Rebooking? = none

fn rebook(after: Plan, news: Str) {
  @rebooking = Rebooking { before: @plan, news }
  @plan = after
}

// The offer ends with the next change, which Undo would otherwise lose.
task offer_undo {
  restart on @plan

  change = @rebooking.take() else return
  if await toasts.show_with_button(change.news, "Undo", duration: 0s) { @plan = change.before }
}

fn book_flat(trucks: Trucks) {
  if @plan.bookings.is_empty() {
    @plan.trucks = trucks
  } else {
    rebook(@plan.flat(trucks), "Your dates are cleared, and every day has {truck_count(trucks)}.")
  }
}

fn find_cheaper() {
  found = search(@plan)
  saving = cost(@plan) - cost(found)
  if saving == 0 {
    toasts.show("The search found nothing cheaper, so nothing has changed.")
  } else {
    rebook(found, "The search saved {money(saving)}.")
  }
}

view Page() {
  <div class="almanac light">
    <Inks/>
    <div class="margin">
      <Masthead boxes={@plan.boxes}/>
      <Suppositions plan={edit @plan} shown_delay={@shown.delay}/>
      <div class="particulars">
        <RunningTotal bill={@bill}/>
        <Shipment plan={edit @plan} on.try_out={@tried.due = value}>
          <Arrival plan={@shown}/>
        </Shipment>
        <Particulars plan={edit @plan}/>
        <StartOver plan={edit @plan} disabled={@shown == sample}/>
      </div>
    </div>
    <main>
      <Reckoning bill={@bill} pinned={pin.bill}/>
      <div class="notice">
        <Advice bill={@bill} fleets={@fleets} on.book={book_flat(value)} on.search={find_cheaper()}>
          <PinButton on.pin={pin.set(@plan)}/>
        </Advice>
      </div>
      if pin.bill is some(other) {
        <Comparison
          bill={@bill}
          pinned={other}
          on.swap={@plan = pin.swap_for(@plan)}
          on.unpin={pin.clear()}
        />
      }
      <OtherTab on.accept={@plan = value}/>
      <div class="plates">
        <Ribbons bill={@bill} pinned={pin.bill?.schedule.journeys else []} timeline={@timeline}/>
        <Mounting bill={@bill} pinned={pin.bill} timeline={@timeline}/>
        <Delays
          plan={@shown}
          outcomes={@outcomes}
          pinned={pin.outcomes}
          on.try_out={@tried.delay = value}
          on.pick={@plan.delay = value}
        />
      </div>
      <div class="appendix">
        <Order bill={@bill} plan={edit @plan} on.clear={book_flat(@plan.trucks)}/>
        <TruckTable plan={@shown} fleets={@fleets} on.book={book_flat(value)}/>
        <Timetable bill={@bill}/>
        <Notes/>
      </div>
    </main>
    <toasts.ToastList/>
    <SteadyButtons/>
  </div>
}

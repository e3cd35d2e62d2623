import ./advice { Advice }
import ./comparison { Comparison }
import ./controls/controls { Arrival, Particulars, Shipment, StartOver, Suppositions }
import ./masthead { Masthead }
import ./notes { Notes }
import ./pin { PinButton }
import ./plates/delays { Delays }
import ./plates/inks { Inks }
import ./plates/mounting { Mounting }
import ./plates/ribbons { Ribbons }
import ./plates/scale { Columns, Timeline }
import ./pricing { pricing }
import ./rebooking { rebooking }
import ./reckoning { Reckoning, RunningTotal }
import ./rules/plan { Plan, sample }
import ./saving { OtherTab, opening_plan, save }
import ./steady/buttons { SteadyButtons }
import ./steady/marks { Pane }
import ./steady/toast_list { ToastList }
import ./tables/order { Order }
import ./tables/timetable { Timetable }
import ./tables/trucks { TruckTable }
import ./tried { Tried }

// Every change is made to `plan`, which is what's saved, pinned, searched from and undone. Every
// figure is drawn from `shown`, which is the same but for a delay or a date that's being tried.
var plan = opening_plan()
var tried = Tried {}
live shown = @tried.laid_over(@plan)
live priced = pricing(@shown)
live rebook = rebooking(@plan, on.change: @plan = value)

task save_plan {
  restart on @plan

  save(@plan)
}

// No proof says that the rules are handed the right plan, so page tests check it after each event.
tested claim @priced.bill.schedule.plan == @shown
  and @priced.outcomes[@shown.delay].owed == @priced.bill.owed

tested claim Plan {
  ..@priced.plan_for_fleets,
  delay: @shown.delay,
  trucks: @shown.trucks,
  bookings: @shown.bookings,
} == @shown

// The first two plates are wide enough for whichever plan lasts longer.
live timeline = Timeline {
  first_day: @priced.bill.schedule.first_day,
  columns: Columns { count: max(@priced.bill.running.size, pin.bill?.running.size else 0) },
}

// steady/marks.stet explains the `data-steady` attributes.
view Page() {
  <div class="almanac light">
    <Inks/>
    <div class="margin" data-steady-pane={Pane.margin}>
      <Masthead boxes={@plan.boxes} data-steady-first={Pane.margin}/>
      <Suppositions plan={edit @plan} shown_delay={@shown.delay}/>
      <div class="particulars" data-steady-last={Pane.margin}>
        <RunningTotal bill={@priced.bill}/>
        <Shipment plan={edit @plan} on.try_out={@tried.due = value}>
          <Arrival plan={@shown}/>
        </Shipment>
        <Particulars plan={edit @plan}/>
        <StartOver plan={edit @plan} disabled={@shown == sample}/>
      </div>
    </div>
    <main>
      <Reckoning bill={@priced.bill} pinned={pin.bill} data-steady-first={Pane.page}/>
      <div class="notice">
        <Advice
          bill={@priced.bill}
          fleets={@priced.fleets}
          on.book={@rebook.book_flat(value)}
          on.search={@rebook.find_cheaper()}
        >
          <PinButton on.pin={pin.set(@plan)}/>
        </Advice>
      </div>
      if pin.bill is some(other) {
        <Comparison
          bill={@priced.bill}
          pinned={other}
          on.swap={@plan = pin.swap_for(@plan)}
          on.unpin={pin.clear()}
        />
      }
      <OtherTab on.accept={@plan = value}/>
      <div class="plates">
        <Ribbons
          bill={@priced.bill}
          pinned={pin.bill?.schedule.journeys else []}
          timeline={@timeline}
        />
        <Mounting bill={@priced.bill} pinned={pin.bill} timeline={@timeline}/>
        <Delays
          plan={@shown}
          outcomes={@priced.outcomes}
          pinned={pin.outcomes}
          on.try_out={@tried.delay = value}
          on.pick={@plan.delay = value}
        />
      </div>
      <div class="appendix" data-steady-last={Pane.page}>
        <Order bill={@priced.bill} plan={edit @plan} on.clear={@rebook.book_flat(@plan.trucks)}/>
        <TruckTable plan={@shown} fleets={@priced.fleets} on.book={@rebook.book_flat(value)}/>
        <Timetable bill={@priced.bill}/>
        <Notes/>
      </div>
    </main>
    <ToastList/>
    <SteadyButtons/>
  </div>
}

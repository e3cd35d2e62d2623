import icons { Icon }
import widgets/toasts
import ./comparison { Comparison }
import ./controls/controls { Particulars, Suppositions }
import ./masthead { Masthead }
import ./plates/delays { Delays }
import ./plates/inks { Inks }
import ./plates/mounting { Mounting }
import ./plates/ribbons { Ribbons }
import ./plates/scale { Columns, Timeline }
import ./reckoning { Reckoning }
import ./rules/bill { Bill }
import ./rules/outlook { by_delay }
import ./rules/plan { Plan, sample }

var plan = sample
var pinned: Plan? = none

live bill = Bill(@plan)

live outcomes = by_delay(@plan)

live pinned_bill = @pinned.map(other => Bill(other))
live pinned_outcomes = @pinned.map(other => by_delay(other)) else []

// The first two plates are wide enough for whichever plan lasts longer.
live timeline = Timeline {
  first_day: @bill.schedule.first_day,
  columns: Columns { count: max(@bill.running.size, @pinned_bill?.running.size else 0) },
}

fn swap() {
  other = @pinned else return
  @pinned = @plan
  @plan = other
}

fn unpin() {
  @pinned = none
  Window.focus("pin")
}

view Page() {
  <div class="almanac light">
    <Inks/>
    <div class="margin">
      <Masthead boxes={@plan.boxes}/>
      <div class="suppositions"><Suppositions plan={edit @plan}/></div>
      <div class="particulars">
        <Particulars plan={edit @plan}/>
      </div>
    </div>
    <main>
      <Reckoning bill={@bill} pinned={@pinned_bill}/>
      <div class="notice">
        <button id="pin" on.click={@pinned = @plan}>
          <Icon name={icons.pin}/>
          if @pinned is none { "Pin this plan" } else { "Pin this instead" }
        </button>
      </div>
      if @pinned_bill is some(other) {
        <Comparison bill={@bill} pinned={other} on.swap={swap()} on.unpin={unpin()}/>
      }
      <div class="plates">
        <Ribbons
          bill={@bill}
          pinned={@pinned_bill?.schedule.journeys else []}
          timeline={@timeline}
        />
        <Mounting bill={@bill} pinned={@pinned_bill} timeline={@timeline}/>
        <Delays
          plan={@plan}
          outcomes={@outcomes}
          pinned={@pinned_outcomes}
          on.pick={@plan.delay = value}
        />
      </div>
    </main>
    <toasts.ToastList/>
  </div>
}

import widgets/toasts
import ./controls/controls { Particulars, Suppositions }
import ./masthead { Masthead }
import ./plates/delays { Delays }
import ./plates/inks { Inks }
import ./plates/mounting { Mounting }
import ./plates/ribbons { Ribbons }
import ./plates/scale { Columns, Timeline }
import ./reckoning { Reckoning }
import ./rules/bill { Bill }
import ./rules/outlook { by_delay }
import ./rules/plan { sample }

var plan = sample

live bill = Bill(@plan)

live outcomes = by_delay(@plan)

live timeline = Timeline {
  first_day: @bill.schedule.first_day,
  columns: Columns { count: @bill.running.size },
}

view Page() {
  <div class="almanac light">
    <Inks/>
    <div class="margin">
      <Masthead boxes={@plan.boxes}/>
      <div class="suppositions"><Suppositions plan={edit @plan}/></div>
      <div class="particulars">
        <Particulars plan={edit @plan}/>
      </div>
    </div>
    <main>
      <Reckoning bill={@bill}/>
      <div class="plates">
        <Ribbons bill={@bill} timeline={@timeline}/>
        <Mounting bill={@bill} timeline={@timeline}/>
        <Delays plan={@plan} outcomes={@outcomes} on.pick={@plan.delay = value}/>
      </div>
    </main>
    <toasts.ToastList/>
  </div>
}

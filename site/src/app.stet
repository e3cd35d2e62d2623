import ./plates/inks { Inks }
import ./plates/ribbons { Ribbons }
import ./plates/scale { Columns, Timeline }
import ./rules/bill { Bill }
import ./rules/plan { sample }

var plan = sample

live bill = Bill(@plan)

live timeline = Timeline {
  first_day: @bill.schedule.first_day,
  columns: Columns { count: @bill.running.size },
}

view Page() {
  <div class="almanac light">
    <Inks/>
    <h1>"When the Free Days End"</h1>
    <main>
      <Ribbons bill={@bill} timeline={@timeline}/>
    </main>
  </div>
}

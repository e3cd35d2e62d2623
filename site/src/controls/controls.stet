// The controls for a plan, with those that are tried most often first.
import ../rules/calendar { PlanDay }
import ../rules/plan { Delay, Plan, max_boxes, max_delay, max_trucks, max_unloading, sample }
import ../words { date }
import ./closed_days { ClosedDayFields }
import ./fields { DateField, Group, Line, RateField, ShareField, Stepper }
import ./tariff_fields { TariffFields }

// The delay's field follows a drag on Plate III, before that has changed the plan.
pub view Suppositions(edit plan: Plan, shown_delay: Delay) {
  <Group id="suppositions" title="Suppose">
    <Stepper
      name="Days the ship is late"
      count={shown_delay}
      low={0}
      high={max_delay}
      on.change={@plan.delay = value}
    />
    <Stepper
      name="Trucks"
      count={@plan.trucks}
      low={1}
      high={max_trucks}
      on.change={@plan.trucks = value}
    />
    <Stepper
      name="Boxes unloaded a day"
      count={@plan.unloading}
      low={1}
      high={max_unloading}
      on.change={@plan.unloading = value}
    />
    <Stepper
      name="Places in the yard"
      count={@plan.yard_places}
      low={0}
      high={max_boxes}
      on.change={@plan.yard_places = value}
    />
  </Group>
}

pub view Shipment(edit plan: Plan, on.try_out: PlanDay?, children: view()) {
  <Group title="The shipment">
    <Stepper
      name="Containers"
      count={@plan.boxes}
      low={1}
      high={max_boxes}
      on.change={@plan.boxes = value}
    />
    <Line label="Ship due">
      <DateField name="Ship due" day={edit @plan.due} on.try_out={on.try_out(value)}/>
    </Line>
    children()
  </Group>
}

pub view Arrival(plan: Plan) {
  <small id="arrival">{arrival_note(plan)}</small>
}

fn arrival_note(plan: Plan) -> Text {
  (arrival, discharge) = (plan.arrival(), plan.discharge_day())
  if arrival == discharge { return "It arrives and is discharged on {date(arrival)}." }
  "It arrives on {date(arrival)} to a closed terminal, and is discharged on {date(discharge)}."
}

pub view Particulars(edit plan: Plan) {
  <TariffFields
    title="Demurrage"
    free_label="Free days at the terminal"
    tariff={edit @plan.demurrage}
  >
    <Line label="Share waived"><ShareField name="Share waived" share={edit @plan.waiver}/></Line>
  </TariffFields>
  <TariffFields title="Detention" free_label="Free days outside" tariff={edit @plan.detention}/>
  <Group title="Yard and haulage">
    <Line label="A box’s night in the yard">
      <RateField name="A box’s night in the yard" rate={edit @plan.yard_rate}/>
    </Line>
    <Line label="A truck’s round trip">
      <RateField name="A truck’s round trip" rate={edit @plan.trip_rate}/>
    </Line>
  </Group>
  <ClosedDayFields place={:warehouse} calendar={edit @plan.calendar}/>
  <ClosedDayFields place={:terminal} calendar={edit @plan.calendar}/>
}

pub view StartOver(edit plan: Plan, disabled: Bool) {
  var replaced: Plan? = none

  <div class="row">
    <button disabled={disabled} on.click={@replaced = replace(edit @plan, sample)}>
      "Back to the sample"
    </button>
    if @plan == sample and @replaced is not none {
      <button on.click={@plan = @replaced.take() else sample}>"Undo"</button>
    }
  </div>
}

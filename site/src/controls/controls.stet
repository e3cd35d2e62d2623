// The controls for a plan, with those that are tried most often first.
import ../last_step { last_step }
import ../rules/calendar { PlanDay }
import ../rules/plan { Delay, Plan, max_boxes, max_delay, max_trucks, max_unloading, sample }
import ../words { date }
import ./closed_days { ClosedDayFields }
import ./fields { DateField, Group, Line, RateField, ShareField, StepperLine }
import ./tariff_fields { TariffFields }

// The delay's field follows a drag on Plate III, before that has changed the plan.
pub view Suppositions(edit plan: Plan, shown_delay: Delay) {
  <Group id="suppositions" title="Suppose">
    <StepperLine
      name="Days the ship is late"
      count={shown_delay}
      low={0}
      high={max_delay}
      on.change={@plan.delay = value}
    />
    <StepperLine
      name="Trucks"
      count={@plan.trucks}
      low={1}
      high={max_trucks}
      on.change={@plan.trucks = value}
    />
    <StepperLine
      name="Boxes unloaded a day"
      count={@plan.unloading}
      low={1}
      high={max_unloading}
      on.change={@plan.unloading = value}
    />
    <StepperLine
      name="Places in the yard"
      count={@plan.yard_places}
      low={0}
      high={max_boxes}
      on.change={@plan.yard_places = value}
    />
  </Group>
}

pub view Shipment(edit plan: Plan, on.try_out: PlanDay?, children: view()) {
  <Group title="The shipment">
    <StepperLine
      name="Containers"
      count={@plan.boxes}
      low={1}
      high={max_boxes}
      on.change={@plan.boxes = value}
    />
    <Line label="Ship due">
      <DateField name="Ship due" day={edit @plan.due} on.try_out={on.try_out(value)}/>
    </Line>
    children()
  </Group>
}

pub view Arrival(plan: Plan) {
  <small id="arrival">{arrival_note(plan)}</small>
}

fn arrival_note(plan: Plan) -> Text {
  (arrival, discharge) = (plan.arrival(), plan.discharge_day())
  if arrival == discharge { return "It arrives and is discharged on {date(arrival)}." }
  "It arrives on {date(arrival)} to a closed terminal, and is discharged on {date(discharge)}."
}

pub view Particulars(edit plan: Plan) {
  <TariffFields
    title="Demurrage"
    free_label="Free days at the terminal"
    tariff={edit @plan.demurrage}
  >
    <Line label="Share waived"><ShareField name="Share waived" share={edit @plan.waiver}/></Line>
  </TariffFields>
  <TariffFields title="Detention" free_label="Free days outside" tariff={edit @plan.detention}/>
  <Group title="Yard and haulage">
    <Line label="A box’s night in the yard">
      <RateField name="A box’s night in the yard" rate={edit @plan.yard_rate}/>
    </Line>
    <Line label="A truck’s round trip">
      <RateField name="A truck’s round trip" rate={edit @plan.trip_rate}/>
    </Line>
  </Group>
  <ClosedDayFields place={:warehouse} plan={edit @plan}/>
  <ClosedDayFields place={:terminal} plan={edit @plan}/>
}

pub view StartOver(edit plan: Plan, disabled: Bool) {
  // While the plan is the sample, Undo has nothing of hers to lose.
  live replaced = last_step<Plan>(@plan, :whenever_the_plan_is_as_left)

  fn start_over() {
    @replaced.remember(@plan, leaving: sample)
    @plan = sample
  }

  fn undo(before: Plan) {
    @replaced.forget()
    @plan = before
  }

  <div class="row">
    <button disabled={disabled} on.click={start_over()}>"Back to the sample"</button>
    if @replaced.remembered is some(before) {
      <button on.click={undo(before)}>"Undo"</button>
    }
  </div>
}

// One tariff's free days and bands.
import ../rules/tariff { BandDays, Rate, Tariff, max_days }
import ./fields { CountField, Group, Line, RateField, StepperLine }

pub view TariffFields(
  title: Str,
  free_label: Str,
  edit tariff: Tariff,
  children: view() = view() {},
) {
  <Group title={title}>
    <StepperLine
      name={free_label}
      count={@tariff.free_days}
      low={0}
      high={max_days}
      on.change={@tariff.free_days = value}
    />
    <BandLine
      name="{title}, first band"
      days={edit @tariff.first_days}
      rate={edit @tariff.first_rate}
    />
    <BandLine
      name="{title}, second band"
      days={edit @tariff.second_days}
      rate={edit @tariff.second_rate}
    />
    <Line label="and every day after">
      <RateField name="{title}, last band: daily rate" rate={edit @tariff.last_rate}/>
    </Line>
    children()
  </Group>
}

view BandLine(name: Str, edit days: BandDays, edit rate: Rate) {
  <div class="line">
    "then"
    <CountField
      name="{name}: days"
      count={@days}
      low={1}
      high={max_days}
      on.change={@days = value}
    />
    if @days == 1 { "day at" } else { "days, each at" }
    <span class="leader"></span>
    <RateField name="{name}: daily rate" rate={edit @rate}/>
  </div>
}

// Plate III has the total for every day of delay. Choosing one redraws the other plates.
import ../rules/calendar { weekday }
import ../rules/outlook { Outcome, rise_at, steepest_jump, totals }
import ../rules/plan { Plan, max_delay }
import ../words { date, lateness, money }
import ./column_picker { ColumnPicker }
import ./money_axis { MoneyAxis, MoneyScale, PinnedSteps, Reading, Stack, plot_bottom, plot_top }
import ./plate { Key, KeyEntry, Plate }
import ./scale { Columns }

const columns = Columns { count: max_delay + 1 }

pub view Delays(
  plan: Plan,
  outcomes: [Outcome],
  pinned: [Outcome],
  on.try_out: Int?,
  on.pick: Int,
) {
  chosen = outcomes[plan.delay]
  jump = steepest_jump(outcomes)
  scale = MoneyScale((totals(outcomes) + totals(pinned)).max() else 0)

  <Plate id="delays" number="Plate III" title="The Price of a Late Ship">
    <ColumnPicker
      aria-label="Days of delay"
      aria-valuetext="{lateness(plan.delay)}, {money(chosen.owed.total())}"
      count={columns.count}
      chosen={plan.delay}
      on.try_out={on.try_out(value)}
      on.pick={on.pick(value)}
    >
      <svg class="drawing" height={plot_bottom + 46} aria-hidden="true">
        <rect
          class="chosen"
          x={columns.left(plan.delay)}
          width={columns.span(1.0)}
          y={plot_top}
          height={plot_bottom - plot_top + 46}
        />
        <MoneyAxis scale={scale}/>
        <g text-anchor="end" font-style="italic">
          <text class="faded" x="-6" y={plot_bottom + 14}>"late by"</text>
          <text class="faded" x="-6" y={plot_bottom + 27}>"arrives"</text>
          <text class="faded" x="-6" y={plot_bottom + 41}>"lost"</text>
        </g>
        for outcome in outcomes {
          <g data-delay={outcome.delay}>
            <Landing outcome={outcome} scale={scale} free_days={plan.demurrage.free_days}/>
          </g>
        }
        <PinnedSteps totals={totals(pinned)} columns={columns} scale={scale}/>
        // The points go over the pinned line, which would hide those that it meets.
        for outcome in outcomes {
          <g data-delay={outcome.delay}>
            <circle
              class="point"
              cx={columns.middle(outcome.delay)}
              cy={scale.y(outcome.owed.total())}
              r="2.3"
            />
          </g>
        }
        if jump is some(delay) {
          <Jump outcomes={outcomes} delay={delay} scale={scale}/>
        }
        <Reading columns={columns} column={plan.delay} scale={scale} cents={chosen.owed.total()}/>
      </svg>
    </ColumnPicker>
    <Key>
      <KeyEntry label="Free days lost">
        <rect class="inked demurrage free" x="20" width="10" height="12"/>
        <rect class="lost" x="20" width="10" height="5"/>
      </KeyEntry>
      if jump is some(delay) {
        rise = money(rise_at(outcomes, delay))
        <KeyEntry label="Steepest jump: +{rise}, from {delay - 1} to {lateness(delay)}">
          <path class="arrow" d="M26 12V0m-3 5l3-5l3 5"/>
        </KeyEntry>
      }
      if not pinned.is_empty() {
        <KeyEntry label="Pinned"><path class="pinned-line" d="M10 6h20"/></KeyEntry>
      }
    </Key>
    <p class="caption">"{account(chosen, plan.demurrage.free_days)} Touch any day to try it."</p>
  </Plate>
}

view Landing(outcome: Outcome, scale: MoneyScale, free_days: Int) {
  (left, width) = (columns.span(F64(outcome.delay) + 0.17), columns.span(0.66))
  middle = columns.middle(outcome.delay)
  lost_share = F64(outcome.lost_days) / F64(max(free_days, 1))

  <Stack owed={outcome.owed} scale={scale} x={left} width={width}/>
  if outcome.delay % 2 == 0 {
    <text x={middle} y={plot_bottom + 14} text-anchor="middle">"{outcome.delay}"</text>
  }
  <text class="faded initial" x={middle} y={plot_bottom + 27} text-anchor="middle">
    {weekday(outcome.arrival).initial}
  </text>
  <rect class="inked demurrage free" x={left} width={width} y={plot_bottom + 31} height="13"/>
  <rect class="lost" x={left} width={width} y={plot_bottom + 31} height={13.0 * lost_share}/>
}

// An arrow from the day before the steepest jump, up to the height that the bill jumps to.
view Jump(outcomes: [Outcome], delay: Int, scale: MoneyScale) {
  from = scale.y(outcomes[delay - 1].owed.total())
  to = scale.y(outcomes[delay].owed.total())

  <svg class="jump" x={columns.middle(delay - 1)}>
    <path class="arrow" d="M0 {from}V{to}m-3 5l3-5l3 5"/>
  </svg>
}

fn account(outcome: Outcome, free_days: Int) -> Text {
  arrival = "{date(outcome.arrival)}, {lateness(outcome.delay)}"
  if free_days == 0 { return "{arrival}: the terminal gives no free days to lose." }

  "{arrival}: closed days swallow {outcome.lost_days} of the terminal’s "
    + "{free_days.with_noun("free day", "free days")}."
}

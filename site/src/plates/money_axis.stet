// The money scale and the stacked columns that the second and third plates share.
import ../rules/bill { Amounts }
import ../rules/charges { Charge }
import ../rules/tariff { Cents }
import ../words { money }
import ./scale { Columns }

pub const plot_top = 22
pub const plot_bottom = 182

// An axis that's ruled at every `step`, `steps` times above zero.
pub data MoneyScale { step: Cents, steps: Int }

// Chooses the smallest round step that reaches `highest` in six.
pub fn MoneyScale.new(highest: Cents) -> MoneyScale {
  claim result.steps >= 1 and result.step * result.steps >= highest

  var power = 1_00
  loop {
    for factor in [1, 2, 5] {
      step = power * factor
      if step * 6 >= highest {
        return MoneyScale { step, steps: max(highest.ceil_div(step), 1) }
      }
    }

    power *= 10
  }
}

pub fn MoneyScale.height(self, cents: Cents) -> F64 {
  F64(plot_bottom - plot_top) * F64(cents) / F64(@step * @steps)
}

pub fn MoneyScale.y(self, cents: Cents) -> F64 { F64(plot_bottom) - @height(cents) }

fn MoneyScale.label(self, line: Int) -> Text {
  dollars = line * @step / 100
  if line == 0 or @step < 2_000_00 { return "${dollars.with_commas()}" }
  if @step < 1_000_000_00 { "${dollars / 1000}k" } else { "${dollars / 1_000_000}m" }
}

pub view MoneyAxis(scale: MoneyScale) {
  for line in 0..=scale.steps {
    y = scale.y(line * scale.step)
    <line class={if line == 0 { "rule" } else { "hairline" }} x2="100%" y1={y} y2={y}/>
    <line class="rule" x1="-3" y1={y} y2={y}/>
    <text class="faded tick" x="-6" y={if line == 0 { y } else { y + 4.0 }} text-anchor="end">
      {scale.label(line)}
    </text>
  }
  <line class="rule" y1={plot_top} y2={plot_bottom}/>
}

// The steadiest charge is at the bottom, so that the others' changes show.
const stacking: List<Charge> = [:haulage, :storage, :detention, :demurrage]

pub view Stack(owed: Amounts, scale: MoneyScale, x: Str, width: Str) {
  for layer, charge in stacking key layer {
    cents = owed.get(charge)
    if cents == 0 { continue }
    top = stacking[..=layer].sum(below => owed.get(below))
    <rect
      class="inked {charge.name}"
      x={x}
      width={width}
      y={scale.y(top)}
      height={scale.height(cents)}
    />
  }
}

// The pinned plan's totals, as a line that steps from column to column.
pub view PinnedSteps(totals: [Cents], columns: Columns, scale: MoneyScale) {
  // A wider line of bare paper goes down first, which sets the green off from any hatching.
  <Steps ink="pinned-casing" totals={totals} columns={columns} scale={scale}/>
  <Steps ink="pinned-line" totals={totals} columns={columns} scale={scale}/>
}

view Steps(ink: Literal, totals: [Cents], columns: Columns, scale: MoneyScale) {
  for column, cents in totals key column {
    (x, y) = (columns.left(column), scale.y(cents))
    if column > 0 {
      <line class="{ink} riser" x1={x} x2={x} y1={scale.y(totals[column - 1])} y2={y}/>
    }
    <line
      class={ink}
      data-pinned={if ink == "pinned-line" { some(column) } else { none }}
      x1={x}
      x2={columns.left(column + 1)}
      y1={y}
      y2={y}
    />
  }
}

// Marks the top of one column, and writes its sum above the plot.
pub view Reading(columns: Columns, column: Int, scale: MoneyScale, cents: Cents) {
  x = columns.middle(column)

  <g class="reading">
    <line class="rule" x1={x} x2={x} y1="16" y2={scale.y(cents)}/>
    <circle cx={x} cy={scale.y(cents)} r="4"/>
    <text x={x} y="12" text-anchor={columns.anchor(column)}>{money(cents)}</text>
  </g>
}

expect MoneyScale(0) == MoneyScale { step: 1_00, steps: 1 }
expect MoneyScale(6_000_01) == MoneyScale { step: 2_000_00, steps: 4 }
expect MoneyScale(25_000_00).label(3) == "$15k"
expect MoneyScale(25_000_000_00).label(3) == "$15m"

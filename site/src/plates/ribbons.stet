// Plate I has a ribbon for each container, from discharge to empty return.
import ../rules/bill { Bill }
import ../rules/calendar { Day }
import ../rules/charges { Charge, trip_count }
import ../rules/order { hauling_days }
import ../rules/plan { Plan }
import ../rules/schedule { Journey }
import ../words { money }
import ./day_axis { ClosedDays, DayLabels }
import ./plate { Key, KeyEntry, Plate, is_shortcut }
import ./scale { Columns, Timeline }
import ./stretches { stretches }
import ./working { caption }

const header_height = 45
const ribbons_height = 450
const diamond = "M0 -5.5 L5 0 L0 5.5 L-5 0 Z"
const triangle = "M0 0 L4 6 H-4 Z"

pub view Ribbons(bill: Bill, pinned: [Journey], timeline: Timeline) {
  var chosen: Int? = none

  fn move_by(rows: Int) {
    @chosen = ((@chosen else -1) + rows).clamp(0, bill.schedule.journeys.size - 1)
  }

  fn step(key: KeyEvent) {
    if is_shortcut(key) { return }
    match key.key {
      "ArrowDown" => move_by(1)
      "ArrowUp" => move_by(-1)
      "Escape" => @chosen = none
      else => return
    }

    key.prevent_default()
  }

  <Plate id="ribbons" number="Plate I" title="The Passage of Each Container">
    <div
      class="margins"
      tabindex="0"
      role="group"
      aria-label="A ribbon for each container. The up and down keys read them out, and Escape stops."
      on.keydown={step(event)}
    >
      <Drawing
        bill={bill}
        pinned={pinned}
        timeline={timeline}
        chosen={@chosen}
        on.pick={@chosen = if @chosen == value { none } else { some(value) }}
      />
    </div>
    <RibbonKey has_own_dates={not own_dates(bill).is_empty()} has_pinned={not pinned.is_empty()}/>
    <p class="caption" aria-live="polite">{caption(bill, @chosen)}</p>
  </Plate>
}

view Drawing(bill: Bill, pinned: [Journey], timeline: Timeline, chosen: Int?, on.pick: Int) {
  (plan, journeys, columns) = (bill.schedule.plan, bill.schedule.journeys, timeline.columns)
  rows = max(journeys.size, pinned.size)
  height = (ribbons_height / rows).clamp(16, 44)
  thickness = F64(height) * 0.56
  bottom = header_height + height * rows + 6

  <svg class="drawing" height={bottom + 46} aria-hidden="true">
    <DayLabels timeline={timeline} top={0} room={20}/>
    <ClosedDays timeline={timeline} calendar={plan.calendar} top={header_height} bottom={bottom}/>
    <Ruling columns={columns} bottom={bottom}/>
    for row in 0..rows {
      <g
        class="ribbon"
        role="presentation"
        class.chosen={chosen == row}
        data-box={row + 1}
        transform="translate(0 {header_height + 3 + row * height + height / 2})"
        on.click={on.pick(row)}
      >
        <rect class="band" width="100%" y={-height / 2} height={height}/>
        <text class="faded" x="-7" y="4" text-anchor="end">"{row + 1}"</text>
        if journeys.get(row) is some(box) {
          <Ribbon plan={plan} box={box} columns={columns} thickness={thickness}/>
          <Sum cents={bill.boxes[row].total()}/>
        }
        if pinned.get(row) is some(box) {
          <PinnedThread box={box} columns={columns} y={thickness * 0.6 + 1.0}/>
        }
      </g>
    }
    <g class="trips" transform="translate(0 {bottom + 12})">
      <Trips bill={bill} columns={columns}/>
    </g>
    <g class="total" transform="translate(0 {bottom + 33})">
      <text x="100%" y="4" text-anchor="end">
        "Boxes and {trip_count(bill.schedule)} truck trips"
      </text>
      <Sum cents={bill.total()}/>
    </g>
  </svg>
}

view Ruling(columns: Columns, bottom: Int) {
  for column in 0..=columns.count {
    if not columns.is_labeled(column, 64) { continue }
    x = columns.left(column)
    <line class="hairline" x1={x} x2={x} y1={header_height} y2={bottom}/>
  }
  <line class="rule" x2="100%" y1={header_height} y2={header_height}/>
  <line class="rule" x2="100%" y1={bottom} y2={bottom}/>
}

view Ribbon(plan: Plan, box: Journey, columns: Columns, thickness: F64) {
  for i, stretch in stretches(plan, box) key i {
    <rect
      class="inked {stretch.charge.name} {stretch.band.name}"
      x={columns.span(stretch.from)}
      width={columns.span(stretch.to - stretch.from)}
      y={-thickness / 2.0}
      height={thickness}
    />
  }
  if box.unloaded > box.collected {
    <rect
      class="inked storage"
      x={columns.middle(box.collected - box.discharged)}
      width={columns.span(F64(box.unloaded - box.collected))}
      y="-1.5"
      height="3"
    />
  }
  <svg class="unloaded" x={columns.middle(box.unloaded - box.discharged)}>
    <path class="unloading-mark" d={diamond}/>
  </svg>
}

// The same box in the pinned plan, which is thin while it's at the terminal.
view PinnedThread(box: Journey, columns: Columns, y: F64) {
  collection = columns.middle(box.collected - box.discharged)

  <rect class="pinned-inside" x="0" width={collection} y={y} height="1.2"/>
  <rect
    class="pinned-outside"
    x={collection}
    width={columns.span(F64(box.returned - box.collected) + 0.5)}
    y={y}
    height="3"
  />
}

view Trips(bill: Bill, columns: Columns) {
  <g class="truck" transform="translate(-22 -5)">
    <path d="M0 0h11v7H0zM12 2h3l2.5 2.5V7H12z"/>
    <circle cx="3.5" cy="8.5" r="1.7"/>
    <circle cx="14" cy="8.5" r="1.7"/>
  </g>
  for column, day in bill.schedule.days() key column {
    trips = bill.schedule.trips(day)
    // Beyond six weeks, the figures would run together.
    if trips > 0 and columns.count <= 42 {
      <text class="trip-count" x={columns.middle(column)} y="4" text-anchor="middle">
        "{trips}"
      </text>
    }
  }
  for day in own_dates(bill) {
    <svg class="own-date" x={columns.middle(day - bill.schedule.first_day)} y="7">
      <path d={triangle}/>
    </svg>
  }
  <Sum cents={bill.owed.haulage}/>
}

fn own_dates(bill: Bill) -> List<Day> {
  hauling_days(bill.schedule).filter(day => bill.schedule.plan.booking_on(day) is not none)
}

view Sum(cents: Int) {
  <text class="sum" class.faded={cents == 0} x="100%" dx="78" y="4" text-anchor="end">
    {money(cents)}
  </text>
}

view RibbonKey(has_own_dates: Bool, has_pinned: Bool) {
  <Key>
    <TariffKey charge={:demurrage} free_label="Free at the terminal"/>
    <TariffKey charge={:detention} free_label="Free outside"/>
    <KeyEntry label="In the yard">
      <rect class="inked storage" y="4.5" width="30" height="3"/>
    </KeyEntry>
    <KeyEntry label="Unloaded">
      <path class="unloading-mark" transform="translate(23 6)" d={diamond}/>
    </KeyEntry>
    <KeyEntry label="Closed to trucks"><rect class="closed-day" width="30" height="12"/></KeyEntry>
    if has_own_dates {
      <KeyEntry label="Your own date">
        <path class="own-date" transform="translate(23 3)" d={triangle}/>
      </KeyEntry>
    }
    if has_pinned {
      <KeyEntry label="Pinned, from its own discharge: thin at the terminal, thick outside">
        <rect class="pinned-inside" y="5" width="15" height="1.2"/>
        <rect class="pinned-outside" x="15" y="5" width="15" height="3"/>
      </KeyEntry>
    }
  </Key>
}

view TariffKey(charge: Charge, free_label: Str) {
  <KeyEntry label={free_label}>
    <rect class="inked {charge.name} free" width="30" height="11"/>
  </KeyEntry>
  <KeyEntry label={charge.title}>
    <rect class="inked {charge.name} first" width="10" height="11"/>
    <rect class="inked {charge.name} second" x="10" width="10" height="11"/>
    <rect class="inked {charge.name} last" x="20" width="10" height="11"/>
  </KeyEntry>
}

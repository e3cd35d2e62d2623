// The kinds of field that the controls are made of. Each turns down an entry that's out of range,
// and says why.
import notices { Notices }
import time
import widgets/toasts
import ../rules/calendar { PlanDay, date_of }
import ../rules/tariff { Rate }
import ../rules/waiver { Share }

type Dollars = Decimal(2)
type Percent = Decimal(2)

pub view Group(title: Str, children: view(), ...fieldset) {
  <fieldset ...>
    <legend class="capitals">{title}</legend>
    children()
  </fieldset>
}

// A line of a group, with dots that lead from its words to its field.
pub view Line(label: Str, children: view()) {
  <div class="line"><span>{label}</span><span class="leader"></span>children()</div>
}

// A whole number that can only be typed.
pub view CountField(name: Str, count: Int, low: Int, high: Int, on.change: Int) {
  <input
    class="count"
    type="number"
    aria-label={name}
    min={low}
    max={high}
    value={count}
    on.change={
      if low <= value <= high {
        on.change(value)
      } else {
        toasts.show("{name} must be from {low} to {high}.", kind: :warning)
      }
    }
  />
}

// A CountField between the buttons that lower it and raise it.
pub view Stepper(name: Str, count: Int, low: Int, high: Int, on.change: Int) {
  <span class="stepper">
    <button aria-label="{name}: one fewer" disabled={count <= low} on.click={on.change(count - 1)}>
      "−"
    </button>
    <CountField name={name} count={count} low={low} high={high} on.change={on.change(value)}/>
    <button aria-label="{name}: one more" disabled={count >= high} on.click={on.change(count + 1)}>
      "+"
    </button>
  </span>
}

// A Stepper on a line of its own, with its name for a label.
pub view StepperLine(name: Str, count: Int, low: Int, high: Int, on.change: Int) {
  <Line label={name}>
    <Stepper name={name} count={count} low={low} high={high} on.change={on.change(value)}/>
  </Line>
}

const rate_help = "Type a rate such as 130 or 12.35, with no $ and at most two decimals."

pub view RateField(name: Str, edit rate: Rate) {
  fn enter(dollars: Dollars) {
    if Rate.of(dollars.units) is some(cents) {
      @rate = cents
    } else {
      toasts.show("A rate must be from $0.00 to $9,999.99.", kind: :warning)
    }
  }

  <DecimalField
    name={name}
    before="$"
    help={rate_help}
    value={Dollars.units(@rate)}
    on.change={enter(value)}
  />
}

const share_help =
  "Type a share from 0 to 100, such as 40 or 33.33, with no % and at most two decimals."

pub view ShareField(name: Str, edit share: Share) {
  // The entry is optional, or a blank one would be put back without a word.
  fn enter(typed: Percent?) {
    if typed is some(percent) and Share.of(percent.units) is some(entered) {
      @share = entered
    } else {
      toasts.show(share_help, kind: :warning)
    }
  }

  <DecimalField
    name={name}
    after="%"
    help={share_help}
    value={some(Percent.units(@share))}
    on.change={enter(value)}
  />
}

// A number with its unit before it or after it. Stet reads an entry in the person's own language,
// but doesn't say what it wanted instead, so `help` is shown under one that can't be read.
view DecimalField(name: Str, help: Str, before: Str = "", after: Str = "", ...input) {
  <span class="with-unit">
    {before}
    <input class="decimal" inputmode="decimal" aria-label={name} .../>
    {after}
  </span>
  <Notices class="entry-help">
    view show(notice) {
      if notice.kind == :invalid and notice.text.starts_with(name) { {help} }
    }
  </Notices>
}

// A date passes through other days, and years such as 0002, as it's typed. The real ones are tried
// at once, but the day only changes if the typing ends on one.
pub view DateField(name: Str, edit day: PlanDay, on.try_out: PlanDay?) {
  var typed = some(date_of(@day))
  var is_trying = false
  live entered = plan_day(@typed)

  task follow_the_plan {
    restart on @day

    show_the_day()
  }

  // Leaving the page ends the typing too, and needn't blur the field.
  task settle_on_leaving {
    run while @is_trying

    await Window.wait_for(["pagehide", "visibilitychange"])
    settle()
  }

  fn try_out(tried: PlanDay?) {
    @is_trying = tried is not none
    on.try_out(tried)
  }

  fn show_the_day() {
    @typed = date_of(@day)
    try_out(none)
  }

  fn settle() {
    if @entered is none { toasts.show(date_help, kind: :warning) }
    @day = @entered else @day
    show_the_day()
  }

  <input
    type="date"
    aria-label={name}
    max="2099-12-31"
    value={edit @typed}
    on.input={if @entered is not none { try_out(@entered) }}
    on.keydown.enter={settle()}
    on.blur={settle()}
  />
}

pub const date_help = "Give a whole date, in the years 2000 to 2099."

pub fn plan_day(date: time.Date?) -> PlanDay? { PlanDay.of((try date).day_number()) }

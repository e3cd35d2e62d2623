// The weekdays and the dates on which one place is closed.
import time
import widgets/toasts
import ../last_step { last_step, with_kept_line }
import ../rules/calendar { Closures, Place, PlanDay, Weekday }
import ../rules/plan { Plan }
import ../steady/marks { absorbs_taps }
import ../words { full_date }
import ./fields { Group, date_help, plan_day }

pub view ClosedDayFields(place: Place, edit plan: Plan) {
  live closures = @plan.calendar.closures(place)

  // The date that was reopened last keeps its line, or the next would slide under a second press.
  live reopened = last_step<PlanDay>(@plan, :through_every_change)
  live listed = Set.of(with_kept_line(@closures.dates, @reopened.remembered))

  fn reopen(day: PlanDay) {
    change_to(@closures.without_date(day))
    @reopened.remember(day, leaving: @plan)
  }

  fn change_to(wanted: Closures) {
    if @plan.calendar.with_closures(place, wanted) is some(changed) {
      @plan.calendar = changed
    } else {
      toasts.show("The trucks need one weekday when both places are open.", kind: :warning)
    }
  }

  <Group title="{place.title} closed on" data-place={place.name}>
    <div class="week">
      for day in Weekday.all {
        <button
          aria-label="{place.title} closed on {day.title}s"
          aria-pressed={@closures.weekdays.has(day)}
          on.click={change_to(@closures.with_weekday_toggled(day))}
        >
          {day.short}
        </button>
      }
    </div>
    for day in @listed {
      <div class="line" tabindex={absorbs_taps}>
        if @closures.dates.has(day) {
          <span class="holiday">{full_date(day)}</span>
          <span class="leader"></span>
          <button
            class="action"
            aria-label="Reopen the {place.name} on {full_date(day)}"
            on.click={reopen(day)}
          >
            "Reopen"
          </button>
        } else {
          <s>{full_date(day)}</s>
          <span class="leader"></span>
          <em class="action">"reopened"</em>
        }
      </div>
    }
    <NewDate place={place} on.add={change_to(@closures.with_date(value))}/>
  </Group>
}

view NewDate(place: Place, on.add: Int) {
  var typed: time.Date? = none
  var is_added = false

  fn add() {
    // A second press finds the field empty, and asking for a date would read as a refusal.
    if @is_added and @typed is none { return }
    day = plan_day(@typed) else {
      toasts.show(date_help, kind: :warning)
      return
    }

    on.add(day)
    @typed = none
    @is_added = true
  }

  <form class="line" on.submit={add()}>
    <input
      type="date"
      aria-label="Another date when the {place.name} is closed"
      value={edit @typed}
      on.focus={@is_added = false}
    />
    <span class="leader"></span>
    <button class="action" aria-label="Close the {place.name} on this date">"Close"</button>
  </form>
}

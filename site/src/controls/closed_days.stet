// The weekdays and the dates on which one place is closed.
import time
import widgets/toasts
import ../rules/calendar { Calendar, Closures, Place, Weekday }
import ../words { full_date }
import ./fields { Group, date_help, plan_day }

pub view ClosedDayFields(place: Place, edit calendar: Calendar) {
  live closures = @calendar.closures(place)

  fn change_to(wanted: Closures) {
    if @calendar.with_closures(place, wanted) is some(changed) {
      @calendar = changed
    } else {
      toasts.show("The trucks need one weekday when both places are open.", kind: :warning)
    }
  }

  <Group title="{place.title} closed on" data-place={place.name}>
    <div class="week">
      for day in Weekday.all {
        <button
          aria-label="{place.title} closed on {day.title}s"
          aria-pressed={@closures.weekdays.has(day)}
          on.click={change_to(@closures.with_weekday_toggled(day))}
        >
          {day.short}
        </button>
      }
    </div>
    for day in Set.of(@closures.dates) {
      <div class="line">
        <span class="holiday">{full_date(day)}</span>
        <span class="leader"></span>
        <button
          class="action"
          aria-label="Reopen the {place.name} on {full_date(day)}"
          on.click={change_to(@closures.without_date(day))}
        >
          "Reopen"
        </button>
      </div>
    }
    <NewDate place={place} on.add={change_to(@closures.with_date(value))}/>
  </Group>
}

view NewDate(place: Place, on.add: Int) {
  var typed: time.Date? = none

  fn add() {
    day = plan_day(@typed) else {
      toasts.show(date_help, kind: :warning)
      return
    }

    on.add(day)
    @typed = none
  }

  <form class="line" on.submit={add()}>
    <input
      type="date"
      aria-label="Another date when the {place.name} is closed"
      value={edit @typed}
    />
    <span class="leader"></span>
    <button class="action" aria-label="Close the {place.name} on this date">"Close"</button>
  </form>
}

// Where a dispatcher says which days the truck works.
import editing { Draft }
import locale
import time { Date }
import widgets/toasts
import ../../src/workdays { Week }
import ./layout { Field }
import ./weekday_boxes { WeekdayBoxes }

pub view CalendarSection(week: Week, days_off: List<Date>) {
  <section>
    <hgroup>
      <h2>"The truck's calendar"</h2>
      <p>"The list is for the first day after today that the truck works."</p>
    </hgroup>
    <WeekForm week={week}/>
    <DaysOff days_off={days_off}/>
  </section>
}

view WeekForm(week: Week) {
  var draft = Draft.of(week)

  <form
    class="card short-form"
    edits={edit @draft}
    key={1}
    on.submit={
      await Server.workdays.set_week(form)
      toasts.show("The weekdays have been saved.", kind: :success)
    }
  >
    <WeekdayBoxes legend="The truck works on" ticked={edit @draft.working_days}/>
    <footer><button>"Save the weekdays"</button></footer>
  </form>
}

view DaysOff(days_off: List<Date>) {
  <div id="days-off" class="card stack short-form">
    <h3>"Days off"</h3>
    if days_off.is_empty() {
      <p class="muted">"No day off is coming."</p>
    } else {
      <ul class="list">
        for day in days_off key day { <DayOff day={day}/> }
      </ul>
    }
    <form
      on.submit={
        await Server.workdays.add_day_off(form)
        form.reset()
      }
    >
      <Field label="New day off" hint="Up to 365 days ahead." type="date" name="day" required/>
      <footer><button>"Add the day off"</button></footer>
    </form>
  </div>
}

view DayOff(day: Date) {
  <li>
    <div>{locale.date(day, :full)}</div>
    <button
      class="small ghost"
      aria-label="Remove {locale.date(day, :full)}"
      on.click={await Server.workdays.remove_day_off(day)}
    >
      "Remove"
    </button>
  </li>
}

// A day's stops, laid out for a driver's phone.
import time { Date }
import ../../src/runs { Sheet, Visit }
import ../../src/status { Status }
import ./entry_forms { PickupButton }
import ./layout { Field, FormButtons, FormDialog }
import ./restaurant_screen { Whereabouts }
import ./wording

pub view RunSheet(day: Date, today: Date) {
  live answer = Server.runs.sheet(day)

  found = @answer else return

  if found is some(sheet) {
    drums_at = drums_by_restaurant(sheet)
    <Progress sheet={sheet}/>
    <ol class="cards">
      for i, visit in sheet.visits key visit.drum.id {
        also_here = drums_at[visit.drum.restaurant_id].filter_map(
          drum => if drum.id != visit.drum.id { some(Text(drum.label)) } else { none }
        )

        // allow(old-index): The place is only shown. Its handlers go by the drum's id.
        <StopCard place={i + 1} visit={visit} also_here={also_here} day={day} today={today}/>
      }
    </ol>
  } else {
    <p class="empty">
      "No list has been sent for {wording.short_date(day)}. You can still record a pickup on any drum's screen."
    </p>
  }
}

// The drums on the run, by its restaurant's id.
fn drums_by_restaurant(sheet: Sheet) -> Map<Text, List<Status>> {
  var drums_at = Map<Text, List<Status>>()
  for visit in sheet.visits {
    drums_at.get_or_insert(visit.drum.restaurant_id, []).push(visit.drum)
  }

  drums_at
}

view Progress(sheet: Sheet) {
  totals = sheet.totals
  excess = totals.pumped + totals.to_come - sheet.truck_size

  <dl class="stats">
    <div><dt>"Stops made"</dt><dd>"{totals.done} of {totals.stops}"</dd></div>
    <div><dt>"Pumped"</dt><dd>{wording.liters(totals.pumped)}</dd></div>
    <div><dt>"Still expected"</dt><dd>{wording.liters(totals.to_come)}</dd></div>
    <div>
      <dt>"Room in the truck"</dt>
      <dd>{wording.liters(max(0, sheet.truck_size - totals.pumped))}</dd>
    </div>
  </dl>
  if excess > 0 and totals.to_come > 0 {
    <p class="alert warning">
      "More has been pumped than expected, so this run may be {wording.liters(excess)} too much for the truck."
    </p>
  }
}

view StopCard(place: Int, visit: Visit, also_here: List<Text>, day: Date, today: Date) {
  drum = visit.drum

  <li class="card stop" class.settled={visit.outcome is not :open}>
    <div class="numbered">
      <span class="place">"{place} "</span>
      <hgroup>
        <h3><a href="/drums/{drum.id}">{wording.name(drum)}</a></h3>
        <p>
          match visit.expected {
            :about(liters) => "Expect about {wording.liters(liters)}"
            :up_to(liters) => "Level unknown, up to {wording.liters(liters)}"
          }
        </p>
      </hgroup>
    </div>
    if not also_here.is_empty() { <p class="also-here">"Also here: {also_here.join(", ")}"</p> }
    if visit.outcome is :open { <Whereabouts details={visit.restaurant}/> }
    <div class="row">
      match visit.outcome {
        :done(pumped, left) => <span class="status success">{wording.pickup(pumped, left)}</span>
        :skipped(reason) => <span class="status warning">"Skipped: {reason}"</span>
        :retired => <span class="status">"This drum has been retired"</span>
        :open => if day < today { <span class="status danger">"Not recorded"</span> }
      }
      if day <= today and visit.outcome is :open | :skipped(_) {
        <PickupButton
          drum={drum}
          day={day}
          class.primary={visit.outcome is :open}
          aria-label="Record a pickup at {wording.name(drum)}"
        />
      }
      if day == today and visit.outcome is :open { <SkipButton visit={visit} day={day}/> }
    </div>
  </li>
}

view SkipButton(visit: Visit, day: Date) {
  live name = wording.name(visit.drum)
  var is_open = false

  <button aria-label="Skip {@name}" on.click={@is_open = true}>"Skip"</button>
  if @is_open {
    <FormDialog title="Skip {@name}?" on.close={@is_open = false}>
      <form
        on.submit={
          await Server.runs.skip(day, visit.drum.id, form)
          @is_open = false
        }
      >
        <Field
          label="Reason"
          hint="The drum goes back in the queue for the next list."
          placeholder="The gate was locked"
          name="reason"
          required
          autocomplete="off"
        />
        <FormButtons accept="Skip this stop" on.cancel={@is_open = false}/>
      </form>
    </FormDialog>
  }
}

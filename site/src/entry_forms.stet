// The buttons that add to a drum's history, each with its dialog.
import calls
import icons { Icon }
import time { Date }
import widgets/toasts
import ../../src/entries
import ../../src/status { Status }
import ./gauges { DrumPicture }
import ./layout { Field, FormButtons, FormDialog }
import ./wording

pub view LevelButton(drum: Status, ...button) {
  var is_open = false

  <button on.click={@is_open = true} ...><Icon name={icons.ruler}/>"Report the level"</button>
  if @is_open { <LevelDialog drum={drum} on.close={@is_open = false}/> }
}

table Mark       | label: Str   | percent: Int {
  empty          | "Empty"      | 0
  quarter        | "¼"          | 25
  half           | "½"          | 50
  three_quarters | "¾"          | 75
  full           | "To the top" | 100
}

view LevelDialog(drum: Status, on.close) {
  // This doesn't start at the estimate, which would then be sent back as if someone had seen it.
  var percent: Int? = none
  live position = @percent else 0

  action report(day: Date) {
    skip if running

    seen = @percent else fail calls.invalid("Choose how full the drum is.")
    if await Server.entries.report_level(drum.id, day, seen) {
      toasts.show("Thank you. The level has been saved.", kind: :success)
    } else {
      why = if drum.counts_from is some(start) and day < start {
        "The drum was put back in use after that day."
      } else {
        "There was a pickup on that day or since."
      }

      toasts.show(
        "The level is in the history, but the estimate hasn't changed. {why}",
        kind: :warning,
        duration: 12s,
      )
    }

    await on.close()
  }

  <FormDialog title="How full is {drum.label}?" on.close={on.close()}>
    <form on.submit={report(form)}>
      <div class="level-picker">
        <DrumPicture percent={@percent}/>
        <output>
          if @percent is some(percent) {
            "{percent}%, or about {wording.liters(drum.size * percent / 100)}"
          } else {
            "Look inside, and choose the nearest."
          }
        </output>
        <div class="segmented">
          for mark in Mark.all {
            <button
              type="button"
              aria-pressed={@percent == mark.percent}
              on.click={@percent = mark.percent}
            >
              {mark.label}
            </button>
          }
        </div>
        <input
          type="range"
          aria-label="Percent full"
          min="0"
          max="100"
          step="5"
          value={@position}
          on.input={@percent = value}
        />
      </div>
      <Field label="Seen on" name="day" type="date" value="{drum.as_of}" required/>
      <FormButtons accept="Send" on.cancel={on.close()}/>
    </form>
  </FormDialog>
}

// `day` is the one that the form starts with.
pub view PickupButton(drum: Status, day: Date, ...button) {
  var is_open = false

  <button on.click={@is_open = true} ...><Icon name={icons.droplets}/>"Record a pickup"</button>
  if @is_open {
    <PickupDialog drum={drum} day={day} on.close={@is_open = false}/>
  }
}

view PickupDialog(drum: Status, day: Date, on.close) {
  <FormDialog title="Pickup at {wording.name(drum)}" on.close={on.close()}>
    // allow(unchecked-edit): This only adds an entry, and `day` is just a suggestion.
    <form
      key={drum.id}
      on.submit={
        await Server.entries.record_pickup(drum.id, form)
        toasts.show("The pickup has been recorded.", kind: :success)
        on.close()
      }
    >
      <Field
        label="Liters pumped"
        hint="Enter 0 for a drum that you found empty, or have just delivered."
        name="pumped"
        inputmode="numeric"
        required
        autocomplete="off"
      />
      <Field
        label="Liters left behind"
        hint="If you couldn't take it all, say roughly what's still in it."
        name="left"
        inputmode="numeric"
        value="0"
        required
        autocomplete="off"
      />
      <Field label="Picked up on" name="day" type="date" value="{day}" required/>
      <FormButtons accept="Record" on.cancel={on.close()}/>
    </form>
  </FormDialog>
}

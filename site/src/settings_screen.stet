// The settings that shape the list.
import editing { Draft }
import text_search
import widgets/combobox { Combobox }
import widgets/toasts
import ../../src/company
import ../../src/workdays
import ./calendar_section { CalendarSection }
import ./layout { Field, Shell }

view SettingsScreen() at "/settings" in Shell {
  live settings = await Server.company.settings()
  live zones = await Server.company.zones()
  live week = await Server.workdays.week()
  live days_off = await Server.workdays.days_off()
  var draft = Draft.of(@settings)

  <title>"Settings"</title>
  <h1>"Settings"</h1>
  <form
    class="card short-form"
    edits={edit @draft}
    key={1}
    on.submit={
      await Server.company.update(form)
      toasts.show("The settings have been saved.", kind: :success)
    }
  >
    <Field
      label="Truck's capacity, in liters"
      hint="The list stops here."
      inputmode="numeric"
      value={edit @draft.truck_size}
      required
    />
    <Field
      label="Days of warning"
      hint="A drum is at risk if it will be full within this many days of the eve of the list's day. Days straight after the list's on which the truck can't call there are added on."
      inputmode="numeric"
      value={edit @draft.warning_days}
      required
    />
    <Field
      label="Worth a stop from, in percent"
      hint="An emptier drum is only proposed if it's at risk, or goes along with another at its restaurant."
      inputmode="numeric"
      value={edit @draft.least_percent}
      required
    />
    <ZoneField zone={edit @draft.zone} zones={@zones}/>
    <footer><button class="primary">"Save"</button></footer>
  </form>
  <CalendarSection week={@week} days_off={@days_off}/>
}

view ZoneField(edit zone: Draft<Text>, zones: List<Text>) {
  live typed = @zone.text().replace(" ", "_")
  live matches = zones.filter(name => text_search.contains(name, @typed))

  <div>
    <label>
      "Time zone"
      <Combobox
        text={@zone.text()}
        options={@matches}
        form-part={edit @zone}
        on.input={@zone.set(value)}
        on.pick={@zone.set(value)}
      >
        view row(name) { {name} }
      </Combobox>
    </label>
    <small class="hint">"A new day begins at midnight here. Type your nearest large city."</small>
  </div>
}

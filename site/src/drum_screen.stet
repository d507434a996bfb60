// One drum: what it's thought to hold, and the history that says so.
import icons { Icon }
import widgets/menus
import ../../src/account
import ../../src/status { Status }
import ./drum_forms { EditDrumDialog }
import ./entry_forms { LevelButton, PickupButton }
import ./fill_chart { FillChart }
import ./gauges { DrumPicture, UrgencyBadge }
import ./history_table { HistoryTable }
import ./layout { Shell }
import ./wording
import ../../src/drums
import ../../src/entries

view DrumScreen(id: Text) at "/drums/{id}" in Shell {
  live me = await Server.account.me()
  live drum = await Server.status.one(id)
  live history = await Server.entries.history(id)

  <title>"{@drum.restaurant}, {@drum.label}"</title>
  <header>
    <hgroup>
      <h1 class="row">{@drum.label} <UrgencyBadge drum={@drum}/></h1>
      <p>
        "{wording.liters(@drum.size)} drum at "
        <a href="/restaurants/{@drum.restaurant_id}">{@drum.restaurant}</a>
      </p>
    </hgroup>
    <div class="row">
      if @drum.urgency is not :retired {
        <LevelButton drum={@drum} class.primary={not @me.is_crew}/>
        if @me.is_crew {
          <PickupButton drum={@drum} day={@drum.as_of} class="primary"/>
        }
      }
      if @me.is_dispatcher { <DrumMenu drum={@drum}/> }
    </div>
  </header>
  if @drum.urgency is :retired {
    <p class="alert">
      "This drum has been retired, so it's never proposed and takes no new entries."
    </p>
  } else {
    <Figures drum={@drum}/>
  }
  <section>
    <h2>"History"</h2>
    if not @history.is_empty() { <FillChart drum={@drum} history={@history}/> }
    <HistoryTable history={@history}/>
  </section>
}

view Figures(drum: Status) {
  <div class="card figures">
    <DrumPicture percent={wording.percent_full(drum)}/>
    <dl class="stats">
      <div>
        <dt>"Estimated today"</dt>
        <dd>{wording.contents(drum)}</dd>
        if wording.percent_full(drum) is some(percent) { <dd>"{percent}% full"</dd> }
      </div>
      <div>
        <dt>"Full"</dt>
        <dd>{wording.when_full(drum)}</dd>
        if drum.forecast?.full_on is some(day) { <dd>{wording.short_date(day)}</dd> }
      </div>
      <div>
        <dt>"Fills by"</dt>
        <dd>{wording.filling_rate(drum)}</dd>
        if drum.forecast is some(forecast) { <dd>"Learned over {forecast.rate.days} days"</dd> }
      </div>
    </dl>
  </div>
  if drum.forecast is none {
    <p class="muted">
      "An estimate takes three days in all between readings that show new oil. "
      "Every pickup is a reading, and so is a level that's dated after the latest pickup."
    </p>
  }
}

view DrumMenu(drum: Status) {
  live is_retired = drum.urgency is :retired
  var is_editing = false

  <menus.Menu class="icon" aria-label="Change this drum">
    view label() { <Icon name={icons.ellipsis}/> }
    <menus.MenuItem on.click={@is_editing = true}>"Edit"</menus.MenuItem>
    <menus.MenuItem on.click={await Server.drums.set_retired(drum.id, not @is_retired)}>
      if @is_retired { "Put back in use" } else { "Retire" }
    </menus.MenuItem>
  </menus.Menu>
  if @is_editing {
    <EditDrumDialog drum={drum} on.close={@is_editing = false}/>
  }
}

// One drum: what it's thought to hold, and the history that says so.
import icons { Icon }
import widgets/menus
import ../../src/account
import ../../src/drums { Listed }
import ./drum_forms { EditDrumDialog }
import ./layout { Shell }

view DrumScreen(id: Text) at "/drums/{id}" in Shell {
  live me = await Server.account.me()
  live drum = await Server.drums.one(id)

  <title>"{@drum.restaurant}, {@drum.details.label}"</title>
  <header>
    <hgroup>
      <h1>{@drum.details.label}</h1>
      <p>
        "{@drum.details.size.with_commas()} L drum at "
        <a href="/restaurants/{@drum.restaurant_id}">{@drum.restaurant}</a>
      </p>
    </hgroup>
    <div class="row">
      if @me.is_dispatcher { <DrumMenu drum={@drum}/> }
    </div>
  </header>
  if @drum.is_retired {
    <p class="alert">
      "This drum has been retired, so it's never proposed and takes no new entries."
    </p>
  }
}

view DrumMenu(drum: Listed) {
  var is_editing = false

  <menus.Menu class="icon" aria-label="Change this drum">
    view label() { <Icon name={icons.ellipsis}/> }
    <menus.MenuItem on.click={@is_editing = true}>"Edit"</menus.MenuItem>
    <menus.MenuItem on.click={await Server.drums.set_retired(drum.id, not drum.is_retired)}>
      if drum.is_retired { "Put back in use" } else { "Retire" }
    </menus.MenuItem>
  </menus.Menu>
  if @is_editing {
    <EditDrumDialog drum={drum} on.close={@is_editing = false}/>
  }
}

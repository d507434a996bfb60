// Where a dispatcher chooses who manages a restaurant.
import icons { Icon }
import text_search
import widgets/combobox { MultiSelect, Option }
import ../../src/managers
import ../../src/people { Person }
import ./layout { Field, FormButtons, FormDialog }
import ../../src/account

fn as_option(person: Person) -> Option {
  Option { value: person.id, label: "{person.name} ({person.email})" }
}

pub view ManagersSection(restaurant_id: Text) {
  live everyone = Server.people.list()
  live ids = Server.managers.ids(restaurant_id)
  var is_inviting = false

  <section>
    <header>
      <hgroup>
        <h2>"Managers"</h2><p>"They see this restaurant's drums, and report their levels."</p>
      </hgroup>
      <button on.click={@is_inviting = true}><Icon name={icons.mail}/>"Invite a manager"</button>
    </header>
    if @everyone is some(everyone) and @ids is some(ids) {
      <ManagerPicker restaurant_id={restaurant_id} everyone={everyone} ids={ids}/>
    }
  </section>
  if @is_inviting {
    <InvitationDialog restaurant_id={restaurant_id} on.close={@is_inviting = false}/>
  }
}

view ManagerPicker(restaurant_id: Text, everyone: List<Person>, ids: List<Text>) {
  var search = ""
  live chosen = everyone.filter(person => ids.has(person.id)).map(as_option)
  live options = everyone
    .filter(person => person.role is :manager and not person.is_disabled)
    .map(as_option)
    .filter(option => text_search.contains(option.label, @search))

  // Only the difference is sent, so that this can't undo another dispatcher's choice.
  fn save(wanted: List<Text>) {
    for id in wanted.filter(it => not ids.has(it)) { Server.managers.add(restaurant_id, id) }
    for id in ids.filter(it => not wanted.has(it)) { Server.managers.remove(restaurant_id, id) }
  }

  <MultiSelect
    aria-label="Who manages it"
    placeholder="Add someone who has an account"
    chosen={@chosen}
    options={@options}
    on.search={@search = value}
    on.change={save(value.map(option => option.value))}
  />
}

view InvitationDialog(restaurant_id: Text, on.close) {
  action invite(name: account.UserName, email: Text) {
    skip if running

    await Server.people.invite(name, email, :manager, restaurant_id: restaurant_id)
    await on.close()
  }

  <FormDialog title="New manager" on.close={on.close()}>
    <form on.submit={invite(form)}>
      <Field label="Their name" name="name" required autocomplete="off"/>
      <Field label="Their email" name="email" type="email" required autocomplete="off"/>
      <FormButtons accept="Invite" on.cancel={on.close()}/>
    </form>
  </FormDialog>
}

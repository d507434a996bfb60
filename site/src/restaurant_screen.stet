// One restaurant, with its drums and its managers.
import icons { Icon }
import locale
import ../../share/weekdays { Weekday }
import ../../src/account
import ../../src/restaurants
import ../../src/status
import ./drum_forms { NewDrumDialog }
import ./drum_cards { DrumCards }
import ./layout { Shell }
import ./managers_section { ManagersSection }
import ./restaurant_forms { EditRestaurantDialog }

view RestaurantScreen(id: Text) at "/restaurants/{id}" in Shell {
  live me = await Server.account.me()
  live details = await Server.restaurants.details(id)
  live listed = await Server.status.at_restaurant(id)
  var is_editing = false
  var is_adding_drum = false

  <title>{@details.name}</title>
  <header>
    <h1>{@details.name}</h1>
    if @me.is_dispatcher {
      <button on.click={@is_editing = true}><Icon name={icons.pencil}/>"Edit"</button>
    }
  </header>
  <Whereabouts details={@details}/>
  <ClosedDays closed_on={@details.closed_on}/>
  <section>
    <header>
      <h2>"Drums"</h2>
      if @me.is_dispatcher {
        <button class="primary" on.click={@is_adding_drum = true}>
          <Icon name={icons.plus}/>"Add a drum"
        </button>
      }
    </header>
    <DrumCards drums={@listed}/>
  </section>
  if @is_adding_drum {
    <NewDrumDialog restaurant_id={id} on.close={@is_adding_drum = false}/>
  }
  if @me.is_dispatcher { <ManagersSection restaurant_id={id}/> }
  if @is_editing {
    <EditRestaurantDialog id={id} details={@details} on.close={@is_editing = false}/>
  }
}

pub view ClosedDays(closed_on: List<Weekday>) {
  if closed_on.is_empty() { return }
  <p class="closed-days">
    <Icon name={icons.door_closed}/>
    "Closed on {locale.list(closed_on.map(weekday => "{weekday.title()}s"))}"
  </p>
}

pub view Whereabouts(details: restaurants.Details) {
  <ul class="whereabouts">
    <li><Icon name={icons.map_pin}/>{details.address}</li>
    if not details.phone.is_blank() {
      <li><Icon name={icons.phone}/><a href="tel:{details.phone}">{details.phone}</a></li>
    }
    if not details.directions.is_blank() {
      <li><Icon name={icons.key_round}/>{details.directions}</li>
    }
  </ul>
}

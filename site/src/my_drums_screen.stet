// A manager's screen: the drums at each of their restaurants.
import ../../src/restaurants
import ../../src/status
import ./drum_cards { DrumCards }
import ./layout { Shell }
import ./restaurant_screen { ClosedDays }

view MyDrumsScreen() at "/my-drums" in Shell {
  live managed = await Server.restaurants.list()
  live all = await Server.status.all()
  live in_use = @all.filter(drum => drum.urgency is not :retired)

  <title>"Your drums"</title>
  <hgroup>
    <h1>"Your drums"</h1>
    <p>"If one is fuller than we think, report its level and it moves up our list."</p>
  </hgroup>
  if @managed.is_empty() {
    <p class="empty">
      "You haven't been added to a restaurant yet. Ask your collector's dispatcher to add you."
    </p>
  }
  for restaurant in @managed {
    <section>
      <hgroup><h2>{restaurant.details.name}</h2><p>{restaurant.details.address}</p></hgroup>
      <ClosedDays closed_on={restaurant.details.closed_on}/>
      <DrumCards drums={@in_use.filter(drum => drum.restaurant_id == restaurant.id)}/>
    </section>
  }
}

// The list of restaurants.
import fields
import icons { Icon }
import extra/data_table { DataTable, column }
import ../../src/restaurants { Listed }
import ./layout { Shell }
import ./restaurant_forms { NewRestaurantDialog }
import ../../src/account

data Row { id: Text, name: Text, address: Text, phone: Text }

Row is fields.Fields

fn Row.new(listed: Listed) -> Row {
  details = listed.details
  Row { id: listed.id, name: details.name, address: details.address, phone: details.phone }
}

view RestaurantsScreen() at "/restaurants" in Shell {
  live me = await Server.account.me()
  live listed = await Server.restaurants.list()
  live columns = [
    column("name", "Restaurant"), column("address", "Street address"),
    column("phone", "Phone number"),
  ]
  live table =
    data_table.table(@listed.map(it => Row(it)), row => row.id, @columns, default_sort: "name")
  var is_adding = false

  <title>"Restaurants"</title>
  <header>
    <h1>"Restaurants"</h1>
    if @me.is_dispatcher {
      <button class="primary" on.click={@is_adding = true}>
        <Icon name={icons.plus}/>"Add a restaurant"
      </button>
    }
  </header>
  <DataTable table={@table} label="All restaurants" empty="There are no restaurants yet.">
    view cell(row, field) {
      match field {
        "name" => <a class="row-link" href="/restaurants/{row.id}">{row.name}</a>
        else => "{@table.cell_text(row, field)}"
      }
    }
  </DataTable>
  if @is_adding { <NewRestaurantDialog on.close={@is_adding = false}/> }
}

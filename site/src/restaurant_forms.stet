// The dialogs in which a dispatcher describes a restaurant.
import editing { Draft }
import router
import ../../src/restaurants { Details }
import ./layout { Field, FormButtons, FormDialog }
import ./weekday_boxes { WeekdayBoxes }

pub view NewRestaurantDialog(on.close) {
  var draft = Draft<Details>.blank()

  <FormDialog title="New restaurant" on.close={on.close()}>
    <form
      edits={edit @draft}
      key={1}
      on.submit={
        id = await Server.restaurants.add(form)
        router.push("/restaurants/{id}")
      }
    >
      <RestaurantFields details={edit @draft}/>
      <FormButtons accept="Add" on.cancel={on.close()}/>
    </form>
  </FormDialog>
}

pub view EditRestaurantDialog(id: Text, details: Details, on.close) {
  var draft = Draft.of(details)

  <FormDialog title="Edit the restaurant" on.close={on.close()}>
    <form
      edits={edit @draft}
      key={id}
      on.submit={
        await Server.restaurants.update(id, form)
        on.close()
      }
    >
      <RestaurantFields details={edit @draft}/>
      <FormButtons accept="Save" on.cancel={on.close()}/>
    </form>
  </FormDialog>
}

view RestaurantFields(edit details: Draft<Details>) {
  <Field label="Name" value={edit @details.name} required autocomplete="off"/>
  <Field label="Address" value={edit @details.address} required autocomplete="off"/>
  <Field label="Phone" type="tel" value={edit @details.phone} autocomplete="off"/>
  <Field
    label="Directions for the driver"
    hint="Where the drums are, a gate's code, or the best hours."
    value={edit @details.directions}
    autocomplete="off"
  />
  <WeekdayBoxes legend="Closed on" ticked={edit @details.closed_on}/>
}

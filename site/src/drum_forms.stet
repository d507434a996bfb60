// The dialogs in which a dispatcher describes a drum.
import editing { Draft }
import ../../src/drums { Details }
import ../../src/status { Status }
import ./layout { Field, FormButtons, FormDialog }

pub view NewDrumDialog(restaurant_id: Text, on.close) {
  var draft = Draft<Details>.blank()

  <FormDialog title="New drum" on.close={on.close()}>
    <form
      edits={edit @draft}
      key={restaurant_id}
      on.submit={
        _ = await Server.drums.add(restaurant_id, form)
        form.reset()
        on.close()
      }
    >
      <DrumFields details={edit @draft}/>
      <FormButtons accept="Add" on.cancel={on.close()}/>
    </form>
  </FormDialog>
}

pub view EditDrumDialog(drum: Status, on.close) {
  var draft = Draft.of(Details { label: drum.label, size: drum.size })

  <FormDialog title="Edit the drum" on.close={on.close()}>
    <form
      edits={edit @draft}
      key={drum.id}
      on.submit={
        await Server.drums.update(drum.id, form)
        on.close()
      }
    >
      <DrumFields details={edit @draft}/>
      <p class="muted">
        "A new size applies to its past levels too. If the drum has been swapped for a larger or smaller one, retire it and add another."
      </p>
      <FormButtons accept="Save" on.cancel={on.close()}/>
    </form>
  </FormDialog>
}

view DrumFields(edit details: Draft<Details>) {
  <Field
    label="Label"
    hint="What's painted on it, or where it stands."
    value={edit @details.label}
    required
    autocomplete="off"
  />
  <Field label="Size, in liters" inputmode="numeric" value={edit @details.size} required/>
}

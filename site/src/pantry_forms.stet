// Adding a pantry, and editing one.
import editing { Draft }
import widgets/dialog
import ../../src/pantries { Details }
import ./layout { Field }

pub view NewPantry(on.close) {
  var draft = Draft<Details>.blank()

  <dialog.Dialog aria-label="New pantry" on.close={on.close()}>
    <h2>"New pantry"</h2>
    <form
      edits={edit @draft}
      key={1}
      on.submit={
        _ = await Server.pantries.add(form)
        await on.close()
      }
    >
      <PantryFields details={edit @draft}/>
      <footer>
        <button type="button" on.click={on.close()}>"Cancel"</button>
        <button class="primary">"Add"</button>
      </footer>
    </form>
  </dialog.Dialog>
}

pub view PantryEditor(id: Text, details: Details, on.close) {
  var draft = Draft.of(details)

  <dialog.Dialog aria-label="Edit the pantry" on.close={on.close()}>
    <h2>"Edit the pantry"</h2>
    <form
      edits={edit @draft}
      key={id}
      on.submit={
        await Server.pantries.update(id, form)
        await on.close()
      }
    >
      <PantryFields details={edit @draft}/>
      <label><input type="checkbox" role="switch" checked={edit @draft.is_paused}/>"Paused"</label>
      <p class="muted">
        "A paused pantry takes no turn. It keeps its history, and any times that it has booked."
      </p>
      <footer>
        <button type="button" on.click={on.close()}>"Cancel"</button>
        <button class="primary">"Save"</button>
      </footer>
    </form>
  </dialog.Dialog>
}

view PantryFields(edit details: Draft<Details>) {
  <Field label="Name" value={edit @details.name} required autofocus/>
  <Field label="Town or neighborhood" value={edit @details.area}/>
  <Field label="Phone" type="tel" value={edit @details.phone}/>
}

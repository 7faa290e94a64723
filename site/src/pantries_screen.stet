// The coordinator's table of pantries.
import editing { Draft }
import icons { Icon }
import extra/data_table { DataTable }
import widgets/dialog
import ../../src/pantries { Details }
import ./layout { Field, Shell }

view PantriesScreen() at "/pantries" in Shell {
  live rows = await Server.pantries.list()
  live columns = [
    data_table.column("name", "Pantry"),
    data_table.column("area", "Area"),
    data_table.column("phone", "Phone", sortable: false),
  ]
  live table = data_table.table(@rows, row => row.id, @columns, default_sort: "name")
  var is_adding = false

  <title>"Pantries"</title>
  <header>
    <h1>"Pantries"</h1>
    <button class="primary" on.click={@is_adding = true}>
      <Icon name={icons.plus}/>
      "Add a pantry"
    </button>
  </header>
  <DataTable table={@table} label="Pantries" empty="Add the pantries that collect from you."/>
  if @is_adding { <NewPantry on.close={@is_adding = false}/> }
}

view NewPantry(on.close) {
  var draft = Draft<Details>.blank()

  <dialog.Dialog aria-label="New pantry" on.close={on.close()}>
    <h2>"New pantry"</h2>
    <form
      edits={edit @draft}
      key={1}
      on.submit={
        _ = await Server.pantries.add(form)
        await on.close()
      }
    >
      <PantryFields details={edit @draft}/>
      <footer>
        <button type="button" on.click={on.close()}>"Cancel"</button>
        <button class="primary">"Add"</button>
      </footer>
    </form>
  </dialog.Dialog>
}

pub view PantryFields(edit details: Draft<Details>) {
  <Field label="Name" value={edit @details.name} required autofocus/>
  <Field label="Town or neighborhood" value={edit @details.area}/>
  <Field label="Phone" type="tel" value={edit @details.phone}/>
}

// The coordinator's table of pantries.
import icons { Icon }
import extra/data_table { DataTable }
import ../../share/shelves { average_text }
import ../../src/pantries { PantryRow }
import ./layout { Shell }
import ./pantry_forms { NewPantry }
import ./shelf_marks { ShelfMarks }

view PantriesScreen() at "/pantries" in Shell {
  live rows = await Server.pantries.list()
  live columns = [
    data_table.column("name", "Pantry", also_shows: ["area"]),
    data_table.column("average", "Recent shelves", searchable: false),
    data_table.column("missed", "Missed in 12 weeks", searchable: false),
    data_table.column("people", "People", cell_class: "wrap"),
    data_table.column("phone", "Phone", sortable: false),
  ]
  live table = data_table.table(@rows, row => row.id, @columns, default_sort: "name")
  var is_adding = false

  <title>"Pantries"</title>
  <header>
    <hgroup>
      <h1>"Pantries"</h1>
      <p>
        "An empty week counts as 0, thin shelves as 1, fair as 2 and full as 3. The lowest average chooses first."
      </p>
    </hgroup>
    <button class="primary" on.click={@is_adding = true}>
      <Icon name={icons.plus}/>
      "Add a pantry"
    </button>
  </header>
  <DataTable table={@table} label="Pantries" empty="Add the pantries that collect from you.">
    view cell(row, field) { <PantryCell row={row} field={field}/> }
  </DataTable>
  if @is_adding { <NewPantry on.close={@is_adding = false}/> }
}

view PantryCell(row: PantryRow, field: Text) {
  match field {
    "name" => {
      <div class="two-lines">
        <span>
          <a class="row-link" href="/pantries/{row.id}">{row.name}</a>
          if row.is_paused { " " <span class="badge warning">"Paused"</span> }
        </span>
        <small>{row.area}</small>
      </div>
    }
    "average" => {
      <span class="outcome">
        if row.recent.is_empty() {
          <span class="muted">"No rated visits"</span>
        } else {
          <ShelfMarks recent={row.recent}/>
        }
        <span class="average number">{average_text(row.average)}</span>
      </span>
    }
    "missed" => <span class="missed" class.muted={row.missed == 0}>"{row.missed}"</span>
    "people" if row.people.is_empty() => <span class="warning">"Nobody yet"</span>
    "people" => "{row.people}"
    else => "{row.phone}"
  }
}

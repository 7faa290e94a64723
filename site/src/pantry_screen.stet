// One pantry's page. It's the first screen for its own people, and a coordinator can open any.
import icons { Icon }
import locale
import extra/data_table
import ../../share/shelves { Outcome, average_text }
import ../../share/slots { Monday, week_after }
import ../../src/profile { PastCorrection, PastVisit, Profile }
import ./layout { Shell }
import ./pantry_cards { CollectionCard, ListCard }
import ./pantry_forms { PantryEditor }
import ./shelf_marks { EmptyWeekMark, OutcomeLabel, ShelfMarks }
import ./turn_reasons { TurnCard }
import ./wording { week_text }

view OwnPantryScreen() at "/our-pantry" in Shell {
  live pantry = await Server.profile.get(none)

  <PantryPage pantry={@pantry}/>
}

view PantryScreen(id: Text) at "/pantries/{id}" in Shell {
  live pantry = await Server.profile.get(id)

  <PantryPage pantry={@pantry}/>
}

view PantryPage(pantry: Profile) {
  live details = pantry.details
  var is_editing = false

  <title>{@details.name}</title>
  <header>
    <hgroup>
      <h1>{@details.name}</h1>
      <p>{[Text(@details.area), @details.phone].filter(it => not it.is_blank()).join(" · ")}</p>
    </hgroup>
    if pantry.may_edit {
      <button on.click={@is_editing = true}><Icon name={icons.pencil}/>"Edit or pause"</button>
    }
  </header>
  if @details.is_paused {
    <p class="alert warning">"This pantry is paused, so it takes no turn in the pick."</p>
  }
  <div class="cards">
    <CollectionCard
      title="This week"
      monday={pantry.monday}
      collection={pantry.this_week}
      is_paused={@details.is_paused}
    />
    <CollectionCard
      title="Next week"
      monday={week_after(pantry.monday)}
      collection={pantry.next_week}
      is_paused={@details.is_paused}
    />
    <ListCard pantry={pantry}/>
  </div>
  if pantry.latest_turn is some(turn) {
    <section>
      <h2>"Turn in the pick for {week_text(turn.monday)}"</h2>
      <ul class="turns"><TurnCard row={turn.row}/></ul>
    </section>
  }
  <div class="columns">
    <Priority pantry={pantry}/>
    <History visits={pantry.visits}/>
  </div>
  if not pantry.empty_weeks.is_empty() { <EmptyWeeks weeks={pantry.empty_weeks}/> }
  if not pantry.corrections.is_empty() { <Corrections corrections={pantry.corrections}/> }
  if @is_editing {
    <PantryEditor id={pantry.id} details={@details} on.close={@is_editing = false}/>
  }
}

view Priority(pantry: Profile) {
  <section>
    <h2>"Average for the next pick"</h2>
    <p class="row priority">
      <strong>{average_text(pantry.average)}</strong>
      <ShelfMarks recent={pantry.recent}/>
    </p>
    <p class="muted">
      "An empty week counts as 0, thin shelves as 1, fair as 2 and full as 3, over the last four rated visits and empty weeks together. With neither, the average is 2, and a missed collection doesn't change it. The lowest average chooses first."
    </p>
  </section>
}

view EmptyWeeks(weeks: List<Monday>) {
  <section class="empty-weeks">
    <h2>"Empty weeks"</h2>
    <p class="muted">
      "A week is empty if the pantry had a turn and got no time, though one of its choices was open, or if its collection was called off because the day was closed. It stops counting if the pantry is then booked that week, or has a rated visit in it."
    </p>
    <ul>
      for monday in weeks.reversed() key monday {
        <li class="outcome"><EmptyWeekMark/>"Week of {locale.date(monday)}"</li>
      }
    </ul>
  </section>
}

view History(visits: List<PastVisit>) {
  live columns = [
    data_table.column("day", "Day"),
    data_table.column("shelves", "Shelves", cell_class: "card-top"),
    data_table.column("recorded_by", "Recorded by", cell_class: "wide-only"),
  ]
  live table = data_table.table(visits, visit => "{visit.day}", @columns, default_sort: "-day")

  <section class="wide">
    <h2>"Visits"</h2>
    <data_table.Table table={@table} label="Visits" empty="No visits have been recorded yet.">
      view cell(visit, field) {
        match field {
          "day" => "{locale.date(visit.day, :short_weekday)}, {locale.date(visit.day)}"
          "shelves" => <OutcomeLabel
            outcome={visit.shelves.map(it => Outcome.found(it)) else :missed}
          />
          else => "{visit.recorded_by}"
        }
      }
    </data_table.Table>
    if @table.page_count > 1 { <data_table.Footer table={@table}/> }
  </section>
}

view Corrections(corrections: List<PastCorrection>) {
  live columns = [
    data_table.column("day", "Visit", sortable: false),
    data_table.column("was", "Was", sortable: false),
    data_table.column("became", "Became", sortable: false),
    data_table.column("made_by", "Changed by", sortable: false),
    data_table.column("made_on", "When", sortable: false),
  ]
  live table = data_table.table(corrections.reversed(), it => "{it.number}", @columns)

  <section class="corrections">
    <h2>"Changes to the records"</h2>
    <data_table.Table table={@table} label="Changes to the records">
      view cell(correction, field) {
        match field {
          "day" => "{locale.date(correction.day)}"
          "was" => <div class="two-lines">
            <OutcomeLabel outcome={correction.was}/>
            <small>"Recorded by {correction.recorded_by}"</small>
          </div>
          "became" => if correction.became is some(outcome) {
            <OutcomeLabel outcome={outcome}/>
          } else {
            "Cleared"
          }
          "made_by" => "{correction.made_by}"
          else => "{locale.date(correction.made_on)}, {locale.time(correction.made_at)}"
        }
      }
    </data_table.Table>
    if @table.page_count > 1 { <data_table.Footer table={@table}/> }
  </section>
}

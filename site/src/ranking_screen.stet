// Where a pantry ranks the coming week's times.
import editing { Draft }
import icons
import router
import extra/sortable
import widgets/toasts
import ../../share/slots { Monday, Slot }
import ../../src/rankings { RankingSheet, Wishes }
import ../../src/shelf_report { DayTally }
import ./layout { Empty, Shell }
import ./ranking_parts { ChoiceList, TimePicker }
import ./wording { slot_text, week_text }

// What was last on a week's form, and how any save has ended since then.
data FormState { wishes: Wishes?, is_changed: Bool, ending: SaveEnding? = none }

type SaveEnding = saved(Wishes?) | uncertain

view RankingScreen() at "/rank" in Shell {
  live sheet = await Server.rankings.sheet()
  live tallies = await Server.shelf_report.by_weekday()

  // The form starts over when its week closes, and a save may be answered after that. So its state
  // is kept here, by week.
  var forms = Map<Monday, FormState>()

  <title>"Rank times"</title>
  <header>
    <hgroup>
      <h1>"Rank times for {week_text(@sheet.monday)}"</h1>
      <p>"At its turn, {@sheet.pantry} gets the highest time on this list that's still free."</p>
    </hgroup>
  </header>
  if @sheet.is_next_week_published {
    <p class="alert">"Next week has been published, so this list is for the week after."</p>
  }
  if @sheet.is_paused {
    <p class="alert warning">"Your pantry is paused, so it takes no turn. Ask the coordinator."</p>
  }
  if @sheet.openings.is_empty() {
    <Empty icon={icons.clock} title="No times yet">
      <p>"The coordinator hasn't set any collection times."</p>
    </Empty>
  } else {
    <RankingForm
      sheet={@sheet}
      tallies={@tallies}
      forms={edit @forms}
      on.ended={@forms[value.0].ending = value.1}
      key={@sheet.monday}
    />
  }
}

view RankingForm(
  sheet: RankingSheet,
  tallies: List<DayTally>,
  edit forms: Map<Monday, FormState>,
  on.ended: (Monday, SaveEnding),
) {
  var draft = Draft.of(sheet.list.wishes)
  live choices: List<Slot> = @draft.choices.value() else []
  live is_changed = @draft.value() != sheet.list.wishes

  task guard_changes {
    run while @is_changed

    await router.ask_before_leaving("Your list hasn't been saved. Leave anyway?")
  }

  task keep_changes {
    restart on @is_changed, @draft.value()

    @forms[sheet.monday] = FormState { wishes: @draft.value(), is_changed: @is_changed }
  }

  fn toggle(slot: Slot) {
    others = @choices.filter(chosen => chosen != slot)
    @draft.choices.set(if @choices.has(slot) { others } else { others + [slot] })
  }

  fn reorder(move: sortable.Move<Slot>) {
    var moved = copy @choices
    move.apply(edit moved, slot => slot)
    @draft.choices.set(moved)
  }

  for monday, closed in @forms if monday != sheet.monday {
    if Server.rankings.save.pending_for(monday) is not none { continue }
    warning = closed.warning() else continue
    list: List<Slot> = closed.wishes?.choices else []
    <p class="alert warning" role="alert">
      <span>
        "{week_text(monday)} {warning}"
        if not list.is_empty() and list != @choices {
          " You had chosen: {list_text(list)}. "
          <button class="small" on.click={@draft.choices.set(list)}>"Use that list"</button>
        }
      </span>
    </p>
  }
  <form
    class="ranking"
    edits={edit @draft}
    key={sheet.monday}
    on.submit={
      sent = @draft.value()
      await Server.rankings.save(sheet.monday, form) catch refusal {
        if refusal.kind is :uncertain { await on.ended((sheet.monday, :uncertain)) }
        fail refusal
      }

      await on.ended((sheet.monday, :saved(sent)))
      toasts.show("Your list for {week_text(sheet.monday)} has been saved.", kind: :success)
    }
  >
    <TimePicker sheet={sheet} tallies={tallies} choices={@choices} on.toggle={toggle(value)}/>
    <div class="card stack">
      <h2>"Your list"</h2>
      <div form-part={edit @draft.choices} tabindex="-1">
        <ChoiceList
          sheet={sheet}
          choices={@choices}
          on.move={reorder(value)}
          on.remove={toggle(value)}
        />
      </div>
      <label>
        <input type="checkbox" role="switch" checked={edit @draft.is_skipping}/>
        "We aren't collecting that week"
      </label>
      <button class="primary">"Save our list"</button>
      <p class="muted list-state" role="status">
        if @is_changed { "You have changes that aren't saved yet." } else { "{saved_text(sheet)}" }
      </p>

      // If a colleague saves meanwhile, this is how they can compare the two lists.
      if @is_changed and not sheet.list.wishes.choices.is_empty() {
        <p class="muted saved-list">"The saved list is: {list_text(sheet.list.wishes.choices)}."</p>
      }
    </div>
  </form>
}

// What to say once the form's week has closed, if something on it may not have counted.
fn FormState.warning(self) -> Text? {
  too_late = "closed before you saved, so your changes don't count for it."
  match @ending {
    some(:saved(sent)) if sent == @wishes => none
    some(:saved(_)) => "{too_late} What you had already saved does."
    _ if not @is_changed => none
    some(:uncertain) => "closed while you were saving, so your changes may not count for it."
    none => too_late
  }
}

fn list_text(choices: [Slot]) -> Text { choices.map(slot => slot_text(slot)).join(", ") }

fn saved_text(sheet: RankingSheet) -> Text {
  saved_for = sheet.list.saved_for else return "Your pantry takes no turn until it has a list."
  if sheet.list.wishes.is_skipping { return "Saved. You'll take a turn again the week after." }
  if sheet.list.wishes.choices.is_empty() { return "With an empty list, you take no turn." }
  if saved_for == sheet.monday {
    return "Saved. It carries over each week until you change it."
  }

  "Carried over from {week_text(saved_for)}. It counts as it is."
}

// Where a pantry ranks the coming week's times.
import editing { Draft }
import icons { Icon }
import locale
import router
import extra/sortable { Sortable }
import widgets/toasts
import ../../share/slots { Slot, weekdays_of }
import ../../src/rankings { RankingSheet }
import ./layout { Empty, Shell }
import ./wording { ordinal, slot_text, week_text }

view RankingScreen() at "/rank" in Shell {
  live sheet = await Server.rankings.sheet()

  <title>"Rank times"</title>
  <header>
    <hgroup>
      <h1>"Rank times for {week_text(@sheet.monday)}"</h1>
      <p>"At its turn, {@sheet.pantry} gets the highest time on this list that's still free."</p>
    </hgroup>
  </header>
  if @sheet.is_paused {
    <p class="alert warning">"Your pantry is paused, so it takes no turn. Ask the coordinator."</p>
  }
  if @sheet.openings.is_empty() {
    <Empty icon={icons.clock} title="No times yet">
      <p>"The coordinator hasn't set any collection times."</p>
    </Empty>
  } else {
    <RankingForm sheet={@sheet} key={@sheet.monday}/>
  }
}

view RankingForm(sheet: RankingSheet) {
  var draft = Draft.of(sheet.list.wishes)
  live choices: List<Slot> = @draft.choices.value() else []
  live is_changed = @draft.value() != sheet.list.wishes

  task guard_changes {
    run while @is_changed

    await router.ask_before_leaving("Your list hasn't been saved. Leave anyway?")
  }

  fn toggle(slot: Slot) {
    others = @choices.filter(chosen => chosen != slot)
    @draft.choices.set(if @choices.has(slot) { others } else { others + [slot] })
  }

  fn reorder(move: sortable.Move<Slot>) {
    var moved = copy @choices
    move.apply(edit moved, slot => slot)
    @draft.choices.set(moved)
  }

  <form
    class="ranking"
    edits={edit @draft}
    key={sheet.monday}
    on.submit={
      await Server.rankings.save(sheet.monday, form)
      toasts.show("Your list has been saved.", kind: :success)
    }
  >
    <TimePicker sheet={sheet} choices={@choices} on.toggle={toggle(value)}/>
    <div class="card stack">
      <h2>"Your list"</h2>
      <div form-part={edit @draft.choices} tabindex="-1">
        <ChoiceList
          sheet={sheet}
          choices={@choices}
          on.move={reorder(value)}
          on.remove={toggle(value)}
        />
      </div>
      <label>
        <input type="checkbox" role="switch" checked={edit @draft.is_skipping}/>
        "We aren't collecting that week"
      </label>
      <button class="primary">"Save our list"</button>
      <p class="muted list-state" role="status">
        if @is_changed { "You have changes that aren't saved yet." } else { "{saved_text(sheet)}" }
      </p>
    </div>
  </form>
}

fn saved_text(sheet: RankingSheet) -> Text {
  saved_for = sheet.list.saved_for else return "Your pantry takes no turn until it has a list."
  if sheet.list.wishes.is_skipping { return "Saved. You'll take a turn again the week after." }
  if sheet.list.wishes.choices.is_empty() { return "With an empty list, you take no turn." }
  if saved_for == sheet.monday {
    return "Saved. It carries over each week until you change it."
  }

  "Carried over from {week_text(saved_for)}. It counts as it is."
}

view TimePicker(sheet: RankingSheet, choices: List<Slot>, on.toggle: Slot) {
  <div class="stack">
    <h2>"Choose every time that you could make, best first"</h2>
    <div class="week">
      for weekday in weekdays_of(sheet.openings.map(opening => opening.slot)) key weekday {
        <div class="day">
          <h3>{locale.weekday_name(weekday)}</h3>
          for opening in sheet.openings if opening.slot.weekday == weekday key opening.slot {
            rank = choices.find(opening.slot)
            <button
              type="button"
              class="plain tile choice"
              aria-label={slot_text(opening.slot)}
              aria-pressed={rank is not none}
              on.click={on.toggle(opening.slot)}
            >
              <span class="two-lines">
                <strong>{locale.time(opening.slot.starts)}</strong>
                <small>
                  if sheet.closed.has(opening.slot) {
                    "Closed"
                  } else {
                    "{opening.places.with_noun("place", "places")}"
                  }
                </small>
              </span>
              if rank is some(index) {
                <span class="rank">"{index + 1}"</span>
              } else {
                <Icon name={icons.plus}/>
              }
            </button>
          }
        </div>
      }
    </div>
  </div>
}

view ChoiceList(
  sheet: RankingSheet,
  choices: List<Slot>,
  on.move: sortable.Move<Slot>,
  on.remove: Slot,
) {
  if choices.is_empty() {
    <p class="empty">"Choose a time to start your list. You can then drag them into order."</p>
    return
  }
  <Sortable
    items={choices}
    id={slot => slot}
    name={slot => slot_text(slot)}
    label="Your list"
    class="choices"
    on.move={on.move(value)}
  >
    view row(slot) {
      <span class="position">{ordinal((choices.find(slot) else 0) + 1)}</span>
      <span class="two-lines chosen">
        <span>{slot_text(slot)}</span>
        if sheet.closed.has(slot) { <small>"Closed that week"</small> }
        if not sheet.openings.any(opening => opening.slot == slot) {
          <small>"No longer offered"</small>
        }
      </span>
      <button
        type="button"
        class="ghost icon small"
        aria-label="Remove {slot_text(slot)}"
        on.click={on.remove(slot)}
      >
        <Icon name={icons.x}/>
      </button>
    }
  </Sortable>
}

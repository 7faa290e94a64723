// The two halves of the ranking form: the times on offer, and the pantry's list.
import icons { Icon }
import locale
import extra/sortable { Sortable }
import ../../share/slots { Opening, Slot, weekdays_of }
import ../../src/rankings { RankingSheet }
import ../../src/shelf_report { DayTally }
import ./shelf_tally { TallyBar }
import ./wording { ordinal, slot_text }

pub view TimePicker(
  sheet: RankingSheet,
  tallies: List<DayTally>,
  choices: List<Slot>,
  on.toggle: Slot,
) {
  <div class="stack">
    <div class="two-lines">
      <h2>"Choose every time that you could make, best first"</h2>
      if not tallies.is_empty() {
        <small>"The bars show what pantries have found in the last eight weeks."</small>
      }
    </div>
    for weekday in weekdays_of(sheet.openings.map(opening => opening.slot)) key weekday {
      <div class="ranking-day">
        <div class="two-lines">
          <h3>{locale.weekday_name(weekday)}</h3>
          for tally in tallies if tally.weekday == weekday { <TallyBar tally={tally}/> }
        </div>
        <div class="ranking-times">
          for opening in sheet.openings if opening.slot.weekday == weekday key opening.slot {
            <TimeButton
              opening={opening}
              index={choices.find(opening.slot)}
              is_closed={sheet.closed.has(opening.slot)}
              on.click={on.toggle(opening.slot)}
            />
          }
        </div>
      </div>
    }
  </div>
}

// `index` is where the time is on the pantry's list, if it's there.
view TimeButton(opening: Opening, index: Size?, is_closed: Bool, ...button) {
  <button
    type="button"
    class="plain tile choice"
    aria-label={slot_text(opening.slot)}
    aria-pressed={index is not none}
    ...
  >
    <span class="two-lines">
      <strong>{locale.time(opening.slot.starts)}</strong>
      <small>
        if is_closed { "Closed" } else { "{opening.places.with_noun("place", "places")}" }
      </small>
    </span>
    if index is some(at) { <span class="rank">"{at + 1}"</span> } else { <Icon name={icons.plus}/> }
  </button>
}

pub view ChoiceList(
  sheet: RankingSheet,
  choices: List<Slot>,
  on.move: sortable.Move<Slot>,
  on.remove: Slot,
) {
  if choices.is_empty() {
    <p class="empty">"Choose a time to start your list. You can then drag them into order."</p>
    return
  }
  <Sortable
    items={choices}
    id={slot => slot}
    name={slot => slot_text(slot)}
    label="Your list"
    class="choices"
    on.move={on.move(value)}
  >
    view row(slot) {
      <span class="position">{ordinal((choices.find(slot) else 0) + 1)}</span>
      <span class="two-lines chosen">
        <span>{slot_text(slot)}</span>
        if sheet.closed.has(slot) { <small>"Closed that week"</small> }
        if not sheet.openings.any(opening => opening.slot == slot) {
          <small>"No longer offered"</small>
        }
      </span>
      <button
        type="button"
        class="ghost icon small"
        aria-label="Remove {slot_text(slot)}"
        on.click={on.remove(slot)}
      >
        <Icon name={icons.x}/>
      </button>
    }
  </Sortable>
}

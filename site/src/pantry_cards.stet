// The cards at the top of a pantry's page.
import locale
import ../../share/slots { Monday }
import ../../src/profile { Collection, Profile }
import ./shelf_marks { OutcomeLabel }
import ./wording { day_text, slot_text, week_text }

pub view CollectionCard(title: Str, monday: Monday, collection: Collection, is_paused: Bool) {
  <div class="card summary" class.ours={collection is :booked(_, none)}>
    <h2>{title}</h2>
    match collection {
      :not_published => {
        <strong class="muted">"Not published"</strong>
        <p class="muted">{week_text(monday)}</p>
      }
      :not_booked => {
        <strong>"No collection"</strong>
        <a href="/calendar?week={monday}">"Look for a free place"</a>
      }
      :waiting(had_turn) => {
        <strong>"Waiting for a place"</strong>
        <p class="muted">
          if had_turn {
            "It may be booked if a time on that week's list is given up"
          } else {
            "It had no turn that week, so it won't be passed a place. It can take one that's free"
          }
          if is_paused { " once it's no longer paused." } else { "." }
        </p>
        <a href="/calendar?week={monday}">"Look for a free place"</a>
      }
      :booked(slot, outcome) => {
        <strong>
          "{day_text(slot.day_in(monday))} "
          <span class="unbroken">"at {locale.time(slot.starts)}"</span>
        </strong>
        if outcome is some(recorded) {
          <OutcomeLabel outcome={recorded}/>
        } else {
          <a href="/calendar?week={monday}">"See it on the calendar"</a>
        }
      }
    }
  </div>
}

pub view ListCard(pantry: Profile) {
  live wishes = pantry.list.wishes

  <div class="card summary">
    <h2>"List for {week_text(pantry.week_to_rank)}"</h2>
    if @wishes.is_skipping {
      <strong>"Not collecting"</strong>
    } else if @wishes.choices.is_empty() {
      <strong>"No times ranked"</strong>
    } else {
      <ol>
        for slot in @wishes.choices key slot { <li>{slot_text(slot)}</li> }
      </ol>
    }
    if pantry.is_own {
      <a class="button" class.primary={@wishes.choices.is_empty()} href="/rank">
        if @wishes.choices.is_empty() { "Rank your times" } else { "Change your list" }
      </a>
    }
  </div>
}

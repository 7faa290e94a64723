// Inviting someone, and changing their role or their pantry.
import editing { Draft }
import widgets/dialog
import widgets/toasts
import ../../src/pantries { Choice }
import ../../src/people { Person, Placement }
import ../../src/roles { Role }
import ./layout { Field }

pub table role_label(role: Role) -> Str {
  :member      => "Pantry member"
  :worker      => "Warehouse worker"
  :coordinator => "Coordinator"
}

pub view InviteDialog(pantries: List<Choice>, on.close) {
  var draft = Draft.of(Placement { role: :member, pantry_id: none })

  <dialog.Dialog aria-label="Invitation" on.close={on.close()}>
    <h2>"Invite someone"</h2>
    <form
      edits={edit @draft}
      key={1}
      on.submit={
        await Server.people.invite(form)
        toasts.show("They'll get an email with a link to choose a password.", kind: :success)
        await on.close()
      }
    >
      <Field label="Their name" name="name" required autocomplete="off" autofocus/>
      <Field label="Their email" name="email" type="email" required autocomplete="off"/>
      <PlacementFields placement={edit @draft} pantries={pantries}/>
      <footer>
        <button type="button" on.click={on.close()}>"Cancel"</button>
        <button class="primary">"Send the invitation"</button>
      </footer>
    </form>
  </dialog.Dialog>
}

pub view PlacementDialog(person: Person, pantries: List<Choice>, on.close) {
  var draft = Draft.of(person.placement)

  <dialog.Dialog aria-label={person.name} on.close={on.close()}>
    <h2>{person.name}</h2>
    <form
      edits={edit @draft}
      key={person.id}
      on.submit={
        await Server.people.place(person.id, form)
        await on.close()
      }
    >
      <PlacementFields placement={edit @draft} pantries={pantries}/>
      <footer>
        <button type="button" on.click={on.close()}>"Cancel"</button>
        <button class="primary">"Save"</button>
      </footer>
    </form>
  </dialog.Dialog>
}

view PlacementFields(edit placement: Draft<Placement>, pantries: List<Choice>) {
  <label>
    "Role"
    <select value={edit @placement.role}>
      for role in Role.all key role { <option value={role}>{role_label(role)}</option> }
    </select>
  </label>
  <label>
    "Their pantry"
    <select value={edit @placement.pantry_id}>
      <option value="">"None"</option>
      for pantry in pantries { <option value={pantry.id}>{pantry.name}</option> }
    </select>
  </label>
  <p class="muted">
    match @placement.role.value() {
      some(:coordinator) => "A coordinator can demote or disable any other, including you."
      some(
        :worker
      ) => "If they also help at a pantry, choose it, so that they can't rate its visits."
      _
        if @placement.pantry_id.text()
          .is_empty() => "Without a pantry, they won't see anything yet."
      else => "They'll rank that pantry's times, and see its visits."
    }
  </p>
}

import test_tabs { css }
import server/scenarios { TestClient, anonymous, checkpoint }
import ./account { joined, mailed_code, signed_in }
import ./food_bank { add_pantry, waiting_food_bank }
import ./main { play }
import ./people
import ./reset
import ./roles { Role }

const newcomer = Placement { role: :member, pantry_id: none }

// Returns someone whom the coordinator has invited, and their account's id.
pub fn invited(name: Str, role: Role = :member, pantry_id: Text? = none) -> (TestClient, Text) {
  (admin, since) = (signed_in("admin"), checkpoint())
  admin.send(Server.people.invite(name, "{name}@example.com", Placement { role, pantry_id }))
  anonymous().send(Server.reset.set_password(mailed_code(name, since), "a-password"))
  (signed_in(name), id_of(admin, name))
}

pub fn id_of(staff: TestClient, name: Str) -> Text {
  everyone = staff.send(Server.people.list())
  copy (everyone.first_where(it => it.email == "{name}@example.com") else panic("not listed")).id
}

test "a coordinator invites another, demotes them, and disables them" with scenarios, test_tabs {
  play(() => {
    (office, since) = (signed_in("admin").open_tab("/account"), checkpoint())
    office.click("People")
    office.click("Invite someone")
    office.type("Their name", "ann")
    office.type("Their email", "ann@example.com")
    office.type("Role", "coordinator")
    office.click("Send the invitation")
    anonymous().send(Server.reset.set_password(mailed_code("ann", since), "a-password"))

    ann = signed_in("ann")
    expect ann.send(Server.people.list()).size == 2
    office.click("Change ann@example.com")
    office.click("Change role or pantry")
    office.type("Role", "member")
    office.click("Save")
    expect ann.send(Server.people.list()) fails e and e.kind is :forbidden
    office.click("Change ann@example.com")
    office.click("Disable")
    expect ann.send(Server.people.list()) fails e and e.kind is :signed_out
  })
}

test "a worker can't invite anyone, give a role or disable an account" with scenarios {
  play(() => {
    ((ann, _), (_, bo_id)) = (invited("ann", :worker), invited("bo"))
    inviting = Server.people.invite("cy", "cy@example.com", newcomer)
    expect ann.send(inviting) fails e and e.kind is :forbidden
    expect ann.send(Server.people.place(bo_id, Edit.of(newcomer, Placement {
      ..newcomer,
      role: :worker,
    }))) fails e and e.kind is :forbidden

    expect ann.send(Server.people.set_disabled(bo_id, true)) fails e and e.kind is :forbidden
  })
}

test "a coordinator can disable another, even the first, but not themselves" with scenarios {
  play(() => {
    ((ann, ann_id), first) = (invited("ann", :coordinator), signed_in("admin"))
    ann.send(Server.people.set_disabled(id_of(ann, "admin"), true))
    expect first.send(Server.people.list()) fails e and e.kind is :signed_out
    expect ann.send(Server.people.set_disabled(ann_id, true)) fails e and e.kind is :forbidden
  })
}

test "someone who joins waits until the coordinator adds them to a pantry"
    with scenarios, test_tabs {
  play(() => {
    (coordinator, ann) = (signed_in("admin"), joined("ann"))
    east = add_pantry(coordinator, "Eastside")
    expect ann.open_tab("/").is_visible("Welcome, ann")

    office = coordinator.open_tab("/people")
    expect office.texts(css("tbody .status")) == ["Waiting", "Active"]
    office.click("Change ann@example.com")
    office.click("Change role or pantry")
    office.type("Their pantry", east)
    office.click("Save")
    expect office.texts(css("tbody .status")) == ["Active", "Active"]
    expect ann.send(Server.account.me()).pantry == "Eastside"
  })
}

test "a coordinator can't take themselves out of their own pantry" with scenarios {
  play(() => {
    east = add_pantry(signed_in("admin"), "Eastside")
    (ann, ann_id) = invited("ann", :coordinator, east)
    leaving = Edit.of(
      Placement { role: :coordinator, pantry_id: east },
      Placement { role: :coordinator, pantry_id: none },
    )

    expect ann.send(Server.people.place(ann_id, leaving)) fails e
      and e.message == "Ask another coordinator to change your own role or pantry."
  })
}

test "inviting someone who already has an account doesn't change it" with scenarios {
  play(() => {
    (ann, _) = invited("ann", :worker)
    expect signed_in("admin").send(Server.people.invite("Bo", "ann@example.com", newcomer)) fails _
    me = ann.send(Server.account.me())
    expect me.name == "ann" and me.role is :worker
  })
}

test "someone who's invited is among a pantry's people, until the invitation is withdrawn"
    with scenarios, test_tabs {
  play(() => {
    (bank, since) = (waiting_food_bank(), checkpoint())
    placement = Placement { role: :member, pantry_id: bank.east.id }
    bank.coordinator.send(Server.people.invite("Jo", "jo@example.com", placement))
    (code, office) = (mailed_code("jo", since), bank.coordinator.open_tab("/pantries"))
    expect office.texts(css("td.wrap")) == ["ann, Jo", "bo", "sue", "cy"]

    office.visit("/people")
    office.click("Change jo@example.com")
    office.click("Withdraw the invitation")
    expect office.count(css("tbody tr")) == 6 and not office.has_text(css("tbody"), "Jo")
    office.visit("/pantries")
    expect office.texts(css("td.wrap")) == ["ann", "bo", "sue", "cy"]
    expect anonymous().send(Server.reset.set_password(code, "a-password")) fails e
      and e.kind is :invalid
  })
}

import test_tabs { css }
import server/scenarios { TestClient }
import ./account { signed_in }
import ./main { play }

with scenarios

pub fn add_pantry(coordinator: TestClient, name: Str) -> Text {
  coordinator.send(Server.pantries.add(Details { name, area: "", phone: "" }))
}

test "a coordinator adds pantries, but not two with one name" with test_tabs {
  play(() => {
    coordinator = signed_in("admin")
    _ = add_pantry(coordinator, "Westside")
    tab = coordinator.open_tab("/pantries")
    tab.click("Add a pantry")
    tab.type("Name", "WESTSIDE")
    tab.click("Add")
    expect tab.is_visible("Another pantry has that name.")
    tab.type("Name", "Eastside")
    tab.click("Add")
    expect tab.texts(css("tbody tr > :first-child")) == ["Eastside", "Westside"]
  })
}

import test_tabs { css }
import server/scenarios { TestClient, anonymous, kill, start }
import ../share/parts { Part }
import ./main { play }
import ./people { student }

pub fn ash(label: Str, part: Part = :rungs) -> Details {
  Details { label, part, wood: "Ash", pieces: 8, note: "" }
}

// Returns the new bundle's number.
pub fn add_bundle(owner: TestClient, label: Str, part: Part = :rungs) -> Int {
  owner.send(Server.bundles.add(ash(label, part)))
}

test "a bundle is added once, even if it's sent again after a restart" with scenarios {
  play(() => {
    ann = student("Ann")
    same_call = ann.with_header("idempotency-key", "k1")
    expect add_bundle(same_call, "Side rungs") == 1
    kill()
    start([])
    expect add_bundle(same_call, "Side rungs") == 1
    expect ann.send(Server.bundles.list()).size == 1
    expect anonymous().send(Server.bundles.list()) fails e and e.kind is :signed_out
  })
}

test "a student labels a bundle, and it's listed with the others'" with scenarios, test_tabs {
  play(() => {
    tab = student("Ann").open_tab("/")
    expect tab.is_visible("The rack is empty. Label your first bundle.")
    _ = add_bundle(student("Bo"), "Side rungs")

    tab.click("Label a bundle")
    tab.type("Label", "Back slats")
    tab.type("Part", "Slats")
    tab.type("Wood", "Oak")
    tab.type("Pieces", "0")
    tab.click("Put it on the rack")
    expect tab.is_visible("Enter from 1 to 999 pieces.")
    tab.type("Pieces", "3")
    tab.click("Put it on the rack")
    expect tab.texts(css("tbody .bundle-name")) == ["No. 2 Back slats", "No. 1 Side rungs"]
  })
}

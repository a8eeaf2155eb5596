import test_tabs { BrowserTab, css }
import server/scenarios { TestClient, anonymous, kill, start, wait }
import ../share/parts { Part }
import ./claims
import ./helpers {
  add_bundle, add_chair, add_dry_bundle, ash, chairmaker, erase_all, join_chair, ready_stool,
  remove_bundle, rename_to, seen_entry, set_pieces, student, weigh,
}
import ./main { play }

test "a bundle is added once, even if it's sent again after a restart" with scenarios {
  play(() => {
    ann = student("Ann")
    same_call = ann.with_header("idempotency-key", "k1")
    expect add_bundle(same_call, "Side rungs") == 1
    kill()
    start([])
    expect add_bundle(same_call, "Side rungs") == 1
    expect ann.send(Server.bundles.list()).size == 1
    expect anonymous().send(Server.bundles.list()) fails e and e.kind is :signed_out
  })
}

test "a student labels a bundle, and it's listed with the others'" with scenarios, test_tabs {
  play(() => {
    tab = student("Ann").open_tab("/bundles")
    expect tab.is_visible("The rack is empty. Label your first bundle.")
    bo = student("Bo")
    weigh(bo, add_bundle(bo, "Side rungs"), [900.0, 812.5])

    tab.click("Label a bundle")
    tab.type("Label", "Back slats")
    tab.type("Part", "Slats")
    tab.type("Wood", "Oak")
    tab.type("Pieces", "0")
    tab.click("Put it on the rack")
    expect tab.is_visible("Enter from 1 to 999 pieces.")
    tab.type("Pieces", "3")
    tab.click("Put it on the rack")
    expect tab.address() == "/bundles/2" and tab.is_visible("Oak slats · 3 pieces · Ann")

    tab.click("Rack")
    expect tab.texts(css("tbody tr > :nth-child(-n+7)")) == [
      "No. 2 Back slats", "Not weighed", "Ann", "Slats", "Oak", "", "",
      "No. 1 Side rungs", "Drying", "Bo", "Rungs", "Ash", "812.5 g", "Feb 28, 2027",
    ]
  })
}

test "a student edits a bundle and removes it, and its number isn't reused"
    with scenarios, test_tabs {
  play(() => {
    ann = student("Ann")
    weigh(ann, add_bundle(ann, "Rungs"), [900.0])
    tab = ann.open_tab("/bundles/1")
    tab.click("Edit")
    tab.type("Label", "Front rungs")
    tab.click("Save changes")
    expect tab.texts(css("h1")) == ["No. 1 Front rungs"] and tab.has_text(css("tbody"), "900 g")

    tab.click("Remove")
    tab.click("Cancel")
    wait(5s)
    expect ann.send(Server.bundles.list()).size == 1

    tab.click("Remove")
    tab.click("Remove it")
    expect tab.is_visible("The rack is empty. Label your first bundle.")
    expect add_bundle(ann, "Rungs") == 2
  })
}

test "a removed bundle's address says so, and leads back to Today" with scenarios, test_tabs {
  play(() => {
    ann = student("Ann")
    remove_bundle(ann, add_bundle(ann, "Rungs"))
    tab = ann.open_tab("/bundles/1")
    expect tab.is_visible("There's no bundle with that number. It may have been removed.")
    tab.click("Back to the workshop")
    expect tab.address() == "/" and tab.is_visible("Nothing to weigh today")
  })
}

test "only its owner or the chairmaker edits or removes a bundle" with scenarios, test_tabs {
  play(() => {
    (rungs, bo, maker) = (add_bundle(student("Ann"), "Rungs"), student("Bo"), chairmaker())
    tab = bo.open_tab("/bundles/1")
    expect not tab.is_visible("Edit") and not tab.is_visible("Remove")
    renaming = Server.bundles.update(rungs, Edit.of(ash("Rungs"), ash("Kindling")))
    expect bo.send(renaming) fails e and e.message.starts_with("No. 1 isn't your bundle.")
    expect remove_bundle(bo, rungs) fails e and e.kind is :forbidden

    _ = maker.send(renaming)
    remove_bundle(maker, rungs)
  })
}

test "once a bundle has had a weighing, only the chairmaker raises its pieces" with scenarios {
  play(() => {
    (ann, maker) = (student("Ann"), chairmaker())
    rungs = add_bundle(ann, "Rungs", pieces: 13)
    set_pieces(ann, rungs, 14)
    weigh(each(ann, maker), rungs, [900.0])
    expect set_pieces(ann, rungs, 15) fails e and e.field == "pieces"
    set_pieces(maker, rungs, 15)
    set_pieces(ann, rungs, 11)
    erase_all(ann, rungs)
    expect set_pieces(ann, rungs, 12) fails e and e.field == "pieces"
    expect ann.send(Server.bundles.one(rungs)).details.pieces == 11
  })
}

test "a student is told beside the field why they can't raise the pieces"
    with scenarios, test_tabs {
  play(() => {
    ann = student("Ann")
    weigh(ann, add_bundle(ann, "Rungs"), [900.0])
    tab = ann.open_tab("/bundles/1")
    tab.click("Edit")
    tab.type("Pieces", "9")
    tab.click("Save changes")
    expect tab.texts(css(".field-row > :last-child .field-error")) == [
      "It has been weighed, so only the chairmaker can raise its pieces. The extra ones were never on the scale.",
    ]
    tab.type("Pieces", "7")
    tab.click("Save changes")
    expect tab.is_visible("Ash rungs · 7 pieces · Ann")
  })
}

// Edits No. 1 on its screen, and returns what's then said beside its part and beside its wood.
fn edit_by_form(client: TestClient, entries: [(Str, Str)]) -> List<Text> {
  tab = client.open_tab("/bundles/1")
  tab.click("Edit")
  for (field, text) in entries { tab.type(field, text) }
  tab.click("Save changes")
  beside = [1, 2].map(it => said_beside(tab, it))
  if tab.is_visible("Cancel") { tab.click("Cancel") }
  beside
}

// The form's row has Part, Wood and Pieces, and `field` counts from 1.
fn said_beside(tab: BrowserTab, field: Int) -> Text {
  tab.texts(css(".field-row > :nth-child({field}) .field-error")).join(" ")
}

const part_refused = "It has been weighed, so only the chairmaker can change its part."
const wood_refused = "It has been weighed, so only the chairmaker can change its wood."
const pieces_refused = "It has been weighed, so only the chairmaker can raise its pieces. The extra ones were never on the scale."

test "a student can't turn dry slats into rungs or oak, even by erasing their weighings"
    with scenarios, test_tabs {
  play(() => {
    ann = student("Ann")
    slats = add_dry_bundle(ann, "Slats", :slats, 12)
    if each(false, true) { erase_all(ann, slats) }
    rungs = ("Part", "Rungs")
    oak = ("Wood", "Oak")
    label = ("Label", "Pegs")
    expect edit_by_form(ann, [label, rungs]) == [part_refused, ""]
    expect edit_by_form(ann, [label, oak]) == ["", wood_refused]
    expect edit_by_form(ann, [rungs, oak]) == [part_refused, wood_refused]
    expect ann.send(Server.bundles.one(slats)).details == ash("Slats", :slats, 12)

    wood = each("ash", " ASH ")
    expect edit_by_form(ann, [label, ("Wood", wood), ("Note", "Split")]) == ["", ""]
    respelled = Details { label: "Pegs", part: :slats, wood, pieces: 12, note: "Split" }
    expect ann.send(Server.bundles.one(slats)).details == respelled

    expect edit_by_form(chairmaker(), [rungs, oak]) == ["", ""]
    expect ann.send(Server.bundles.one(slats)).details
      == Details { ..respelled, part: :rungs, wood: "Oak" }
  })
}

test "an edit that's refused for its part, its wood and its pieces says so beside all three"
    with scenarios, test_tabs {
  play(() => {
    ann = student("Ann")
    tab = ann.open_tab("/bundles/{add_dry_bundle(ann, "Slats", :slats, 12)}")
    tab.click("Edit")
    for (field, text) in [("Part", "Rungs"), ("Wood", "Oak"), ("Pieces", "13")] {
      tab.type(field, text)
    }

    tab.click("Save changes")
    expect [1, 2, 3].map(it => said_beside(tab, it)) == [part_refused, wood_refused, pieces_refused]
    expect ann.send(Server.bundles.one(1)).details == ash("Slats", :slats, 12)
  })
}

test "a student can make a bundle that was never weighed any part or wood" with scenarios {
  play(() => {
    ann = student("Ann")
    (number, part) = (add_bundle(ann, "Slats", :slats), Part.all[each(0..6)])
    oak = Details { ..ash("Slats", part), wood: "Oak" }
    expect ann.send(Server.bundles.update(number, Edit.of(ash("Slats", :slats), oak))) == oak
  })
}

test "a bundle isn't removed if it has been weighed since it was seen" with scenarios {
  play(() => {
    (ann, maker) = (student("Ann"), chairmaker())
    seen = seen_entry(maker, add_bundle(ann, "Rungs"))
    weigh(ann, 1, [900.0])
    expect maker.send(Server.bundles.remove(Seen.of(seen))) fails e
      and e.code == "changed_elsewhere"
  })
}

test "the rack lists the newest bundle first, and says where a built one went"
    with scenarios, test_tabs {
  play(() => {
    ann = student("Ann")
    for _ in 1..=9 { _ = add_bundle(ann, "Spares") }
    join_chair(ann, ready_stool(ann))
    expect ann.open_tab("/bundles").texts(css("tbody tr > :nth-child(-n+8)"))[..9] == [
      "No. 10 Rungs", "Built in", "Ann", "Rungs", "Ash", "700 g", "Feb 28, 2027", "Stool",
      "No. 9 Spares",
    ]
  })
}

test "the longest names fit a phone, on every screen" with scenarios, test_tabs {
  play(() => {
    (ann, long) = (student("Ann"), "W".repeat(60))
    rename_to(ann, "W".repeat(100))
    rungs = ann.send(Server.bundles.add(Details { ..ash(long), wood: long, note: "W".repeat(500) }))
    stool = add_chair(ann, long)
    ann.send(Server.claims.add(stool, rungs))
    tab = chairmaker().open_tab("/")
    tab.resize(390, 800)
    addresses: List<Text> = ["/", "/bundles", "/bundles/1", "/chairs", "/chairs/{stool}", "/people"]
    too_wide = addresses.filter(address => {
      tab.visit(address)
      tab.overflows_horizontally(css("html"))
    })

    expect too_wide == []
  })
}

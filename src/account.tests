import calls
import tasks
import test_tabs { BrowserTab, css, open_tab }
import server/scenarios { TestClient, checkpoint, kill, start, wait }
import ./helpers {
  chairmaker, gets_in, id_of, invited, names_listed, rename_to, renaming, send_invitation,
  sign_in_by_form, signed_in, student,
}
import ./main { play, race_rounds }
import ./people

test "signing in takes the right password, which its owner can change" with scenarios, test_tabs {
  play(() => {
    (_, tab) = (student("ann"), open_tab("/"))
    sign_in_by_form(tab, "ann", "a-wrong-one")
    expect tab.is_visible("Those details don't match an account.")
    sign_in_by_form(tab, "ann", "a-password")
    tab.visit("/account")
    tab.type("Current password", "a-password")
    tab.type("New password", "another-password")
    tab.click("Change password")
    expect tab.is_visible("Your password has been changed.")
  })
}

test "the chairmaker changes her name, and signs out" with scenarios, test_tabs {
  play(() => {
    tab = chairmaker().open_tab("/account")
    tab.type("Your name", "Gudrun")
    tab.click("Change name")
    expect tab.has_text(css(".shell > header"), "Gudrun")
    tab.click("Account menu")
    tab.click("Sign out")
    expect tab.is_visible("Sign in") and not tab.screen().contains("Gudrun")
  })
}

// ## Names

const taken = "Someone else already has that name."
const reserved = "A student can't be called Chairmaker."

// Returns what's then said beside the field.
fn rename_by_form(client: TestClient, name: Str) -> List<Text> {
  tab = client.open_tab("/account")
  tab.type("Your name", name)
  tab.click("Change name")
  beside(tab, "input[autocomplete=name]")
}

fn invite_by_form(name: Str, role: Str) -> List<Text> {
  tab = chairmaker().open_tab("/people")
  tab.type("Their name", name)
  tab.type("Their email", "new@example.com")
  tab.type("Their role", role)
  tab.click("Invite")
  beside(tab, "input[name=name]")
}

fn beside(tab: BrowserTab, input: Str) -> List<Text> {
  tab.texts(css("label:has({input}) + .field-error"))
}

test "nobody takes or is invited under another's name, even a disabled account's"
    with scenarios, test_tabs {
  play(() => {
    ((_, ann_id), bo, maker) = (invited("Ann"), student("Bo"), chairmaker())
    since = checkpoint()
    for is_disabled in [false, true] {
      if is_disabled { maker.send(Server.people.set_disabled(ann_id, true)) }
      expect rename_by_form(bo, " ann ") == [Text(taken)]
      expect invite_by_form("ANN", "student") == [Text(taken)]
    }

    wait(1m)
    expect since.outgoing_calls("MAIL").is_empty()
    expect rename_by_form(bo, "Ann B") == [] and rename_by_form(bo, "ANN B") == []
    expect names_listed(maker) == ["Chairmaker", "Ann", "ANN B"]
  })
}

test "a student can't be called Chairmaker, even if nobody is" with scenarios, test_tabs {
  play(() => {
    expect rename_by_form(chairmaker(), "Jo") == []
    expect rename_by_form(student("Ann"), "chairmaker") == [Text(reserved)]
    expect invite_by_form(" CHAIRMAKER", "student") == [Text(reserved)]
    expect invite_by_form("Chairmaker", "chairmaker") == []
    expect invite_by_form("Chairmaker", "student") == [Text(reserved)]
    expect names_listed(chairmaker()) == ["Jo", "Ann", "Chairmaker"]
  })
}

test "an invitation holds its name until it's withdrawn, in any alphabet" with scenarios {
  play(() => {
    (ann, maker) = (student("Ann"), chairmaker())
    maker.send(Server.people.invite("Zoë", "zoe@example.com", :student))
    expect rename_to(ann, each("ZOË", "\u{a0}zoë\t", "Zoe\u{308}")) fails e and e.message == taken

    // The second has a Cyrillic letter, which only looks like an o.
    for name in ["Zoe", "Z\u{43e}ë"] { rename_to(ann, UserName(name)) }
    maker.send(Server.people.withdraw(id_of(maker, "zoe")))
    rename_to(ann, "Zoë")
  })
}

test "an invitation that's sent again under a refused name stays as it was" with scenarios {
  play(() => {
    code = send_invitation(chairmaker(), "Bo")
    expect student("Ann").send(Server.account.me()).name == "Ann"
    expect chairmaker().send(Server.people.invite("ann", "bo@example.com", :chairmaker)) fails e
      and e.message == taken
    expect gets_in(code)
    expect signed_in("bo").send(Server.account.me()) == Me { name: "Bo", is_chairmaker: false }
  })
}

test "a chairmaker who's added from the server's settings is never refused for her name"
    with scenarios {
  play(() => {
    kill()
    start(["ADMIN_EMAIL=second@example.com"])
    expect names_listed(signed_in("second")) == ["Chairmaker", "Chairmaker"]
  })
}

test "of two students and an invitation that race for one name, one gets it" with scenarios {
  set_time_limit(2m)
  play(() => {
    (students, maker, rounds) = ([student("Ann"), student("Bo")], chairmaker(), race_rounds())
    simulate(only: [], () => {
      for round in 0..rounds {
        name = UserName("Jo {round}")
        var racing = students.map(it => it.new_call(renaming(it, name)))
        racing.push(maker.new_call(Server.people.invite(name, "jo{round}@example.com", :student)))
        replies = tasks.map_index(3, i => racing[(i + round) % 3].send())
        expect replies.count(it => it.status() == 200) == 1
        expect replies.count(it => it.contains(taken)) == 2
        expect names_listed(maker).count(it => it == name) == 1
      }
    })
  })
}

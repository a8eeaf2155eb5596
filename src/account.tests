// Scenes get the chairmaker from here, and students from people.tests.
import test_tabs { BrowserTab, css, open_tab }
import server/scenarios {
  Checkpoint, TestClient, anonymous, as_user, becomes_true, checkpoint, last_as_reply, wait,
}
import ./main { play }
import ./people { invited, student }

// Returns the code in the newest mail to them, which starts with a link that ends in it.
pub fn mailed_code(name: Str, since: Checkpoint) -> Text {
  to_them: Text = "MAIL {name.lower_ascii()}@example.com"
  expect becomes_true(20s, () => not since.outgoing_calls(to_them).is_empty())
  line = copy last_as_reply(since.outgoing_calls(to_them)).body.lines()[0]
  Text(line.cut('#').1 else line)
}

// The settings in `play` add her account.
pub fn chairmaker() -> TestClient { signed_in("maker") }

pub fn signed_in(name: Str) -> TestClient {
  signing_in = Server.account.sign_in("{name}@example.com", "a-password")
  as_user(name).with_login(anonymous().post_call(signing_in))
}

pub fn sign_in_by_form(tab: BrowserTab, name: Str, password: Str) {
  tab.type("Email", "{name}@example.com")
  tab.type("Password", password)
  tab.click("Sign in")
}

test "signing in takes the right password, which its owner can change" with scenarios, test_tabs {
  play(() => {
    (_, tab) = (student("ann"), open_tab("/"))
    sign_in_by_form(tab, "ann", "a-wrong-one")
    expect tab.is_visible("Those details don't match an account.")
    sign_in_by_form(tab, "ann", "a-password")
    tab.visit("/account")
    tab.type("Current password", "a-password")
    tab.type("New password", "another-password")
    tab.click("Change password")
    expect tab.is_visible("Your password has been changed.")
  })
}

test "the chairmaker changes her name, and signs out" with scenarios, test_tabs {
  play(() => {
    tab = chairmaker().open_tab("/account")
    tab.type("Your name", "Gudrun")
    tab.click("Change name")
    expect tab.has_text(css(".shell > header"), "Gudrun")
    tab.click("Account menu")
    tab.click("Sign out")
    expect tab.is_visible("Sign in") and not tab.screen().contains("Gudrun")
  })
}

// ## Names

const taken = "Someone else already has that name."
const reserved = "A student can't be called Chairmaker."

// Returns what's then said beside the field.
fn rename_by_form(client: TestClient, name: Str) -> List<Text> {
  tab = client.open_tab("/account")
  tab.type("Your name", name)
  tab.click("Change name")
  beside(tab, "input[autocomplete=name]")
}

fn invite_by_form(name: Str, role: Str) -> List<Text> {
  tab = chairmaker().open_tab("/people")
  tab.type("Their name", name)
  tab.type("Their email", "new@example.com")
  tab.type("Their role", role)
  tab.click("Invite")
  beside(tab, "input[name=name]")
}

fn beside(tab: BrowserTab, input: Str) -> List<Text> {
  tab.texts(css("label:has({input}) + .field-error"))
}

test "nobody takes or is invited under another's name, even a disabled account's"
    with scenarios, test_tabs {
  play(() => {
    ((_, ann_id), bo, maker) = (invited("Ann"), student("Bo"), chairmaker())
    since = checkpoint()
    for is_disabled in [false, true] {
      if is_disabled { maker.send(Server.people.set_disabled(ann_id, true)) }
      expect rename_by_form(bo, " ann ") == [Text(taken)]
      expect invite_by_form("ANN", "student") == [Text(taken)]
    }

    wait(1m)
    expect since.outgoing_calls("MAIL").is_empty()
    expect rename_by_form(bo, "Ann B") == [] and rename_by_form(bo, "ANN B") == []
    expect people.names_listed(maker) == ["Chairmaker", "Ann", "ANN B"]
  })
}

test "a student can't be called Chairmaker, even if nobody is" with scenarios, test_tabs {
  play(() => {
    expect rename_by_form(chairmaker(), "Jo") == []
    expect rename_by_form(student("Ann"), "chairmaker") == [Text(reserved)]
    expect invite_by_form(" CHAIRMAKER", "student") == [Text(reserved)]
    expect invite_by_form("Chairmaker", "chairmaker") == []
    expect invite_by_form("Chairmaker", "student") == [Text(reserved)]
    expect people.names_listed(chairmaker()) == ["Jo", "Ann", "Chairmaker"]
  })
}

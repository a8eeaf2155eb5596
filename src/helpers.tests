// The helpers that the scenes share. One that only a single file needs stays in that file, and
// main.tests starts the server. A scene starts on March 1, 2027.
import calls { Edit, ExportCall, Seen }
import test_tabs { BrowserTab, css }
import time { Date }
import server/scenarios {
  Checkpoint, TestClient, anonymous, as_user, becomes_true, checkpoint, last_as_reply, move_clock,
}
import ../share/allotting { Lot, allot }
import ../share/cutting { CuttingList, any_rungs, rungs_only }
import ../share/drying { Tolerance, Weight, february }
import ../share/parts { Part }
import ./account { Profile, UserName }
import ./bundles { Bundle, Details, Entry }
import ./chairs { Plan }
import ./claims
import ./dividing { NewTag }
import ./joining { Proposal }
import ./people
import ./reset
import ./roles { Role }
import ./state { DaysBetween }
import ./tying
import ./weighings
import ./workshop { Settings }

// ## People

// The settings in `play` add her account.
pub fn chairmaker() -> TestClient { signed_in("maker") }

pub fn student(name: Str) -> TestClient { invited(name).0 }

// Returns someone whom the chairmaker has invited, and their account's id.
pub fn invited(name: Str, role: Role = :student) -> (TestClient, Text) {
  (maker, login) = (chairmaker(), name.lower_ascii())
  expect gets_in(send_invitation(maker, name, role))
  (signed_in(login), id_of(maker, login))
}

// Returns the code in its link.
pub fn send_invitation(sender: TestClient, name: Str, role: Role = :student) -> Text {
  since = checkpoint()
  sender.send(Server.people.invite(name, "{name.lower_ascii()}@example.com", role))
  mailed_code(name, since)
}

// Returns the code in the newest mail to them, which starts with a link that ends in it.
pub fn mailed_code(name: Str, since: Checkpoint) -> Text {
  to_them: Text = "MAIL {name.lower_ascii()}@example.com"
  expect becomes_true(20s, () => not since.outgoing_calls(to_them).is_empty())
  line = copy last_as_reply(since.outgoing_calls(to_them)).body.lines()[0]
  Text(line.cut('#').1 else line)
}

// Tries to choose a password by a link's code.
pub fn gets_in(code: Str) -> Bool {
  anonymous().send(Server.reset.set_password(code, "a-password")) catch e {
    expect e.code == "bad-link"
    return false
  }

  true
}

pub fn signed_in(name: Str) -> TestClient {
  signing_in = Server.account.sign_in("{name}@example.com", "a-password")
  as_user(name).with_login(anonymous().post_call(signing_in))
}

pub fn sign_in_by_form(tab: BrowserTab, name: Str, password: Str) {
  tab.type("Email", "{name}@example.com")
  tab.type("Password", password)
  tab.click("Sign in")
}

pub fn names_listed(staff: TestClient) -> List<Text> {
  staff.send(Server.people.list()).map(it => copy it.name)
}

pub fn id_of(staff: TestClient, name: Str) -> Text {
  everyone = staff.send(Server.people.list())
  copy (everyone.first_where(it => it.email == "{name}@example.com") else panic("not listed")).id
}

pub fn renaming(client: TestClient, name: UserName) -> ExportCall<Profile> {
  was = client.send(Server.account.me()).name
  Server.account.rename(Edit.of(Profile { name: was }, Profile { name }))
}

pub fn rename_to(client: TestClient, name: UserName) { _ = client.send(renaming(client, name)) }

// ## The clock and the settings

pub fn date(written: Str) -> Date { Date.parse(written) else panic("not a date") }

// Moves the clock on to that day, and signs Ann in again, since her session may have ended.
pub fn ann_on(day: Str) -> TestClient {
  today = signed_in("ann").send(Server.workshop.today())
  move_clock(24h * (date(day).day_number() - today.day_number()))
  signed_in("ann")
}

pub fn change_settings(
  client: TestClient,
  tolerance: Tolerance = 2.0,
  days_between: DaysBetween = 3,
  zone: Str = "UTC",
) {
  saved = client.send(Server.workshop.settings())
  _ = client.send(Server.workshop.change(Edit.of(saved, Settings {
    tolerance,
    days_between,
    zone,
  })))
}

// ## Bundles

pub fn ash(label: Str, part: Part = :rungs, pieces: Int = 8) -> Details {
  Details { label, part, wood: "Ash", pieces, note: "" }
}

// Returns the new bundle's number.
pub fn add_bundle(owner: TestClient, label: Str, part: Part = :rungs, pieces: Int = 8) -> Int {
  owner.send(Server.bundles.add(ash(label, part, pieces)))
}

// Its weighings are entered late, so a chair that claims it warns "Log altered".
pub fn add_dry_bundle(owner: TestClient, label: Str, part: Part = :rungs, pieces: Int = 8) -> Int {
  number = add_bundle(owner, label, part, pieces)
  weigh(owner, number, [702.0, 701.0, 700.0])
  number
}

pub fn dry_rungs(owner: TestClient, pieces: Int) -> Int {
  add_dry_bundle(owner, "Rungs", :rungs, pieces)
}

pub fn edit_details(client: TestClient, number: Int, change: fn(edit Details)) {
  was = client.send(Server.bundles.one(number)).details
  var details = copy was
  change(edit details)
  _ = client.send(Server.bundles.update(number, Edit.of(was, details)))
}

pub fn set_pieces(client: TestClient, number: Int, pieces: Int) {
  edit_details(client, number, it => { it.pieces = pieces })
}

pub fn remove_bundle(client: TestClient, number: Int) {
  client.send(Server.bundles.remove(Seen.of(seen_entry(client, number))))
}

pub fn seen_entry(client: TestClient, number: Int) -> Entry {
  Bundle { details, weighings, .. } = client.send(Server.bundles.one(number))
  Entry { number, details, weighings }
}

pub fn tie_bundle(client: TestClient, number: Int, into: Int) {
  client.send(Server.tying.tie(Seen.of(client.send(Server.tying.propose(number, into)).tying)))
}

// ## Weighings

// Enters one weight, for the workshop's today unless it's given a day, such as "2027-02-28".
pub fn enter_weight(client: TestClient, number: Int, grams: Weight, day: Str? = none) {
  today = client.send(Server.workshop.today())
  client.send(Server.weighings.add(number, day.map(date) else today, grams, Seen.of(today)))
}

// Fills a log with a weighing for every third day, the last of them on `last_day` of February.
// They're all entered late.
pub fn weigh(client: TestClient, number: Int, weights: [Weight], last_day: Int = 28) {
  for i, grams in weights {
    enter_weight(client, number, grams, day: "{february(last_day - 3 * (weights.size - 1 - i))}")
  }
}

// For a test that sends the call itself, as in a race. It takes today to be March 1.
pub fn weighing_call(number: Int, day: Date, grams: Weight) -> ExportCall<()> {
  Server.weighings.add(number, day, grams, Seen.of(date("2027-03-01")))
}

pub fn erase_all(client: TestClient, number: Int) {
  for weighing in client.send(Server.bundles.one(number)).weighings {
    client.send(Server.weighings.erase(number, Seen.of(weighing)))
  }
}

// ## Chairs

// Returns the new chair's id.
pub fn add_chair(owner: TestClient, name: Str, list: CuttingList = any_rungs) -> Text {
  owner.send(Server.chairs.add(chairs.Details { name, list }))
}

// Returns the id of a new chair named "Stool" that has these bundles. Its owner claims them, unless
// `claimed_by` is given. Only the chairmaker can claim someone else's.
pub fn stool_with(
  owner: TestClient,
  numbers: [Int],
  list: CuttingList = rungs_only(12),
  claimed_by: TestClient? = none,
) -> Text {
  stool = add_chair(owner, "Stool", list)
  for number in numbers {
    (claimed_by else owner).send(Server.claims.add(stool, number))
  }

  stool
}

// A stool that can be joined, and leaves no spares.
pub fn ready_stool(owner: TestClient) -> Text {
  stool_with(owner, [dry_rungs(owner, 8)], list: any_rungs)
}

pub fn set_list(client: TestClient, id: Str, list: CuttingList) {
  was = client.send(Server.chairs.one(id)).details
  _ = client.send(Server.chairs.update(id, Edit.of(was, chairs.Details { ..was, list })))
}

pub fn seen_plan(client: TestClient, id: Str) -> Seen<Plan> {
  chair = client.send(Server.chairs.one(id))
  Seen.of(Plan { id, details: chair.details, numbers: chair.bundles.map(it => it.number) })
}

fn seen_proposal(client: TestClient, id: Str) -> Seen<Proposal> {
  chair = client.send(Server.chairs.one(id))
  lots = chair.bundles.map(it => Lot {
    number: it.number,
    part: it.details.part,
    pieces: it.details.pieces,
  })

  Seen.of(Proposal { id, details: chair.details, shares: allot(chair.details.list, lots) })
}

// The call from a screen that shows the chair as it is now.
pub fn joining_call(client: TestClient, id: Str) -> ExportCall<List<NewTag>> {
  Server.joining.join(seen_proposal(client, id))
}

pub fn join_chair(client: TestClient, id: Str) { _ = client.send(joining_call(client, id)) }

// ## What the screens show

// Each row's day, weight, change and marks, as the screen of No. 1 shows them.
pub fn log_shown(client: TestClient) -> List<Text> {
  client.open_tab("/bundles/1").texts(css("tbody tr > :nth-child(-n+4)"))
}

// The chair's status, then each bundle's stage, and then their warnings.
pub fn chair_shown(client: TestClient, id: Str) -> List<Text> {
  tab = client.open_tab("/chairs/{id}")
  tab.texts(css(".portrait .stage, .claimed .stage")) + tab.texts(css(".claimed .warning"))
}

// Opens the question before joining, and returns its headings, each followed by its list.
pub fn question_asked(tab: BrowserTab) -> List<Text> {
  tab.click("Mark as joined")
  tab.texts(css("dialog :is(h3, li)"))
}

pub fn question_shown(client: TestClient, id: Str) -> List<Text> {
  question_asked(client.open_tab("/chairs/{id}"))
}

pub fn pick(tab: BrowserTab, into: Int) {
  tab.click("Tie into another bundle")
  tab.click(css("[role=option] .tag", text: "No. {into}"))
}

// Returns the question's words.
pub fn ask(tab: BrowserTab, into: Int) -> List<Text> {
  pick(tab, into)
  tab.texts(css("dialog :is(h2, p)"))
}

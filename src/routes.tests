// Three people take random actions, on the real server and on the model in model.tests. The two
// have to accept the same ones, and then show the same things.
import calls { Edit, Seen }
import random { Rng }
import time { Date }
import server/scenarios { TestClient, kill, move_clock, start }
import ../share/allotting { Lot, Share }
import ../share/cutting { CuttingList, Line }
import ../share/drying { Grams, Tolerance, Weighing, Weight }
import ../share/parts { Part }
import ./bundles { Entry }
import ./chairs { Plan }
import ./helpers {
  add_bundle, add_chair, ash, chairmaker, change_settings, set_list, set_pieces, student,
}
import ./joining { Proposal, Warnings }
import ./main { play }
import ./model { Action, Model, ModelLine, Person }
import ./tying { Contents, TyingQuestion, Tying }

test "the server agrees with a plain model of the workshop" (seed: u32) with scenarios {
  set_time_limit(5m)
  play(() => {
    var rng = random.new(seed), both = SideBySide()
    for step in 1..=250 {
      (who, action) = draw(edit rng, both.model)
      _ = both.act(who, action)
      if step % 25 == 0 { both.start_next_day() }
      if step == 200 {
        kill()
        start([])
      }

      both.compare_all(Person.all[step % 3])
    }
  })
}

// The actions above seldom join a chair that has several bundles, so these set out to.
test "the server agrees with the model on what joinings take, release and leave spare" (seed: u32)
    with scenarios {
  set_time_limit(5m)
  play(() => {
    var rng = random.new(seed), both = SideBySide()
    for _ in 1..=8 {
      for (who, action) in draw_chair(edit rng, both.model) {
        _ = both.act(who, action)
        if action is :join(_) { both.compare_all(who) }
      }
    }
  })
}

// Nor do they often tie two bundles, since most are soon weighed.
test "the server agrees with the model on tyings" (seed: u32) with scenarios {
  set_time_limit(5m)
  play(() => {
    var rng = random.new(seed), both = SideBySide()
    for _ in 1..=10 {
      for (who, action) in draw_tyings(edit rng, both.model) {
        if action is :tie(at, into) {
          compare_question(both.client(who), who, both.model, at, into)
        }

        is_accepted = both.act(who, action)
        if is_accepted and action is :tie(_, _) { both.compare_all(who) }
      }
    }
  })
}

// Nor do they often change a dry bundle that's claimed, which is what the warnings are about.
test "the server agrees with the model on a chair's warnings" (seed: u32) with scenarios {
  set_time_limit(5m)
  play(() => {
    var rng = random.new(seed), both = SideBySide()
    for round in 0..12 {
      for (who, action) in draw_warnings(edit rng, both.model, is_new: round % 4 == 0) {
        _ = both.act(who, action)
        compare_chairs(both.client(who), who, both.model, both.chair_ids)
      }

      both.start_next_day()
    }
  })
}

// ## The server beside the model

// `clients` are in the order of Person, and `chair_ids` in that of the model's chairs.
type SideBySide { clients: List<TestClient>, model: Model = Model {}, chair_ids: List<Text> = [] }

fn SideBySide.new() -> SideBySide {
  SideBySide { clients: [student("ann"), student("bo"), chairmaker()] }
}

fn SideBySide.client(self, who: Person) -> read TestClient { @clients[Int(who)] }

// Takes the action on both, and expects them to agree on whether it's accepted. Returns that.
fn SideBySide.act(edit self, who: Person, action: Action) -> Bool {
  is_accepted = send(@clients[Int(who)], action, @model, edit @chair_ids)
  expect is_accepted == @model.allows(who, action)
  if is_accepted { @model.apply(who, action) }
  is_accepted
}

fn SideBySide.start_next_day(edit self) {
  move_clock(24h)
  @model.today += 1
}

fn SideBySide.compare_all(self, viewer: Person) {
  compare_bundles(@client(viewer), viewer, @model, @chair_ids)
  compare_chairs(@client(viewer), viewer, @model, @chair_ids)
  compare_agenda(@client(viewer), viewer, @model)
}

// ## Drawing actions

// A day's work on Ann's newest chair. If that's new, it's first given a dry bundle.
fn draw_warnings(edit rng: Rng, model: Model, is_new: Bool) -> List<(Person, Action)> {
  var actions = List<(Person, Action)>()
  at = if is_new { model.bundles.size } else { model.claimed(model.chairs.size - 1)[0] }
  if is_new {
    actions.push((:ann, :start_chair([draw_line(edit rng, :rungs)])))
    actions.push((:ann, :label(:rungs, 3)))
    actions.push((:ann, :claim_for(at, model.chairs.size)))
    for ago in 1..=3 {
      actions.push((:ann, :weigh(at, model.today - ago, draw_light(edit rng))))
    }
  }

  odd = model.bundles.size + if is_new { 1 } else { 0 }
  actions.push((:ann, :label(:rungs, 1)))
  for _ in 1..=4 {
    day = model.today - rng.below(2)
    actions.push(
      (
        [Person.ann, Person.maker][rng.below(2)],
        match rng.below(7) {
          0..=1 => :recount(at, 1 + rng.below(6))
          2 => :tie(odd, at)
          3..=5 => :weigh(at, day, draw_light(edit rng))
          else => :erase(at, day)
        },
      )
    )
  }

  actions
}

// These are all within the tolerance, and 49 g is just 2% below 50 g.
fn draw_light(edit rng: Rng) -> Int { [500, 500, 490, 489, 480][rng.below(5)] }

// Four bundles are labelled, most of them Ann's ash rungs, and some are weighed, claimed or built
// in. Then people try to tie pairs of them.
fn draw_tyings(edit rng: Rng, model: Model) -> List<(Person, Action)> {
  (chair, first) = (model.chairs.size, model.bundles.size)
  var actions: List<(Person, Action)> = [(:ann, :start_chair([draw_line(edit rng, :rungs)]))]
  for at in first..first + 4 {
    owner = if rng.below(8) == 0 { Person.bo } else { Person.ann }
    part = if rng.below(8) == 0 { Part.legs } else { Part.rungs }
    actions.push((owner, :label(part, [1, 2, 3, 499, 500][rng.below(5)])))
    if rng.below(3) == 0 {
      actions.push((owner, :rewood(at, ["ash", " ASH ", "Oak"][rng.below(3)])))
    }

    for day in 0..[0, 0, 1, 3][rng.below(4)] { actions.push((owner, :weigh(at, -day, 7000))) }
    if rng.below(3) == 0 { actions.push((owner, :erase(at, 0))) }
    if rng.below(4) == 0 { actions.push((:maker, :claim_for(at, chair))) }
  }

  for _ in 1..=8 {
    actions.push((Person.all[rng.below(3)], :tie(first + rng.below(4), first + rng.below(4))))
    if rng.below(4) == 0 { actions.push((:maker, :join(chair))) }
  }

  actions
}

// Ann starts a chair, and it's given five bundles, most of them hers and dry. Then she tries to
// join it, and so does the chairmaker.
fn draw_chair(edit rng: Rng, model: Model) -> List<(Person, Action)> {
  (chair, first) = (model.chairs.size, model.bundles.size)
  lines: List<ModelLine> = [draw_line(edit rng, :rungs), draw_line(edit rng, :legs)]
  var actions: List<(Person, Action)> = [(:ann, :start_chair(lines))]
  for at in first..first + 5 {
    owner = if rng.below(4) == 0 { Person.bo } else { Person.ann }
    part = [Part.rungs, Part.rungs, Part.legs, Part.legs, Part.arms][rng.below(5)]
    actions.push((owner, :label(part, 1 + rng.below(4))))
    is_wet = rng.below(if part is :legs { 2 } else { 20 }) == 0
    for day in 0..if is_wet { 1 } else { 3 } { actions.push((owner, :weigh(at, -day, 7000))) }
    actions.push((:maker, :claim_for(at, chair)))
  }

  for who in [Person.ann, Person.maker] { actions.push((who, :join(chair))) }
  actions
}

// Most actions are an owner's, on the newest few rows, so that bundles dry and chairs get joined.
fn draw(edit rng: Rng, model: Model) -> (Person, Action) {
  anyone = Person.all[rng.below(3)]
  part = if rng.below(4) == 0 { Part.legs } else { Part.rungs }
  pieces = 1 + rng.below(6)
  if model.bundles.is_empty() { return (anyone, :label(part, pieces)) }
  var lines: List<ModelLine> = [draw_line(edit rng, :rungs)]
  if rng.below(4) == 0 { lines.push(draw_line(edit rng, :legs)) }
  if model.chairs.is_empty() { return (anyone, :start_chair(lines)) }

  at = max(0, model.bundles.size - 1 - rng.below(4))
  other_chair = max(0, model.chairs.size - 1 - rng.below(3))
  chair = if rng.below(4) == 0 { other_chair } else { model.bundles[at].chair else other_chair }
  (day, tenths) =
    (model.today + 1 - rng.below(8), [7000, 7000, 7010, 7020, 7021, 7050][rng.below(6)])
  action: Action = match rng.below(50) {
    0..=1 => :label(part, pieces)
    2..=3 => :start_chair(lines)
    4..=19 => :weigh(at, day, tenths)
    20..=22 => :correct(at, day, tenths)
    23..=24 => :erase(at, day)
    25 => :remove_bundle(at)
    26..=31 => :claim_for(at, chair)
    32..=33 => :release(at, chair)
    34..=36 => :join(chair)
    37 => :remove_chair(chair)
    38..=39 => :recount(at, pieces)
    40..=41 => :relist(chair, lines)
    42..=43 => :tie(at, max(0, model.bundles.size - 1 - rng.below(4)))
    44..=45 => :repart(at, part)
    46..=47 => :rewood(at, ["Ash", " ASH ", "Oak"][rng.below(3)])
    else => :configure([0, 20, 21, 50][rng.below(4)], 1 + rng.below(3))
  }

  (if rng.below(2) == 0 { anyone } else { model.bundles[at].owner }, action)
}

fn draw_line(edit rng: Rng, part: Part) -> ModelLine {
  count = if rng.below(3) == 0 { none } else { some(1 + rng.below(4)) }
  ModelLine { part, count, is_green: part is :legs and rng.below(3) > 0 }
}

// ## Sending an action

// Returns false if the server refuses it. Any other failure, such as a broken rule, fails the test.
fn send(client: TestClient, action: Action, model: Model, edit chair_ids: List<Text>) -> Bool {
  call(client, action, model, edit chair_ids) catch e {
    expect e.kind is :invalid or e.kind is :forbidden or e.kind is :not_found
    return false
  }

  true
}

fn call(client: TestClient, action: Action, model: Model, edit chair_ids: List<Text>) {
  match action {
    :label(part, pieces) => {
      number = add_bundle(client, "Parts", part, pieces)
      expect number == model.bundles.size + 1
    }
    :recount(at, pieces) => set_pieces(client, at + 1, pieces)
    :repart(at, part) => {
      was = entry(model, at).details
      _ = client.send(Server.bundles.update(at + 1, Edit.of(was, bundles.Details { ..was, part })))
    }
    :rewood(at, wood) => {
      was = entry(model, at).details
      _ = client.send(Server.bundles.update(at + 1, Edit.of(was, bundles.Details { ..was, wood })))
    }
    :weigh(at, day, tenths) => client.send(
      Server.weighings.add(at + 1, date(day), weight(tenths), Seen.of(date(model.today)))
    )
    :correct(at, day, tenths) => {
      typed = Edit.of(weighing(model, at, day).grams, weight(tenths))
      _ = client.send(Server.weighings.correct(at + 1, date(day), typed))
    }
    :erase(at, day) =>
      client.send(Server.weighings.erase(at + 1, Seen.of(weighing(model, at, day))))
    :remove_bundle(at) => client.send(Server.bundles.remove(Seen.of(entry(model, at))))
    :tie(at, into) => client.send(Server.tying.tie(Seen.of(tying_question(model, at, into))))
    :start_chair(lines) => chair_ids.push(add_chair(client, "Stool", cutting_list(lines)))
    :relist(chair, lines) => set_list(client, chair_ids[chair], cutting_list(lines))
    :claim_for(at, chair) => client.send(Server.claims.add(chair_ids[chair], at + 1))
    :release(at, chair) => client.send(Server.claims.release(chair_ids[chair], at + 1))
    :join(chair) => {
      tags = client.send(Server.joining.join(Seen.of(proposal(model, chair, chair_ids))))
      divided =
        model.claimed(chair).filter(at => 0 < model.used(chair, at) < model.bundles[at].pieces)
      expect tags.map(it => (it.share.lot.number - 1, it.number - 1))
        == List.filled_by(divided.size, i => (divided[i], Int(model.bundles.size + i)))
    }
    :remove_chair(chair) =>
      client.send(Server.chairs.remove(Seen.of(plan(model, chair, chair_ids))))
    :configure(tenths, days_between) =>
      change_settings(client, tolerance: Tolerance(Grams.units(tenths)), days_between: days_between)
  }
}

// ## What the server shows

fn compare_bundles(client: TestClient, who: Person, model: Model, chair_ids: [Text]) {
  rack = client.send(Server.bundles.list())
  expect rack.map(it => it.number - 1) == model.rack()
  for shown in rack {
    at = shown.number - 1
    expect Entry { number: shown.number, details: shown.details, weighings: shown.weighings }
      == entry(model, at)
    expect shown.owner == name(model.bundles[at].owner)
      and shown.may_change == model.may_change(who, at)
    expect shown.stage.name == model.stage(at) and shown.tolerance.units == model.tolerance_for(at)
    expect shown.chair?.id == model.bundles[at].chair.map(chair => copy chair_ids[chair])
    expect shown.is_built == model.is_built(at) and shown.is_green == model.is_green(at)
    expect shown.spares.map(it => (it.number - 1, Int(it.pieces))) == model.bundles[at].spares
    expect shown.spare_of.map(number => number - 1) == model.bundles[at].spare_of
    compare_log(client, model, at)
    expect client.send(Server.tying.choices(at + 1)).map(it => it.number - 1)
      == model.offered(who, at)
  }

  expect client.send(Server.claims.free_bundles()).map(it => it.number - 1)
    == model.rack().filter(at => model.is_free(who, at))
}

fn compare_question(client: TestClient, who: Person, model: Model, at: Int, into: Int) {
  proposing = Server.tying.propose(at + 1, into + 1)
  if model.allows(who, :tie(at, into)) {
    expect client.send(proposing) == TyingQuestion {
      tying: tying_question(model, at, into),
      is_kept_dry: model.stage(into) == "dry",
    }
  } else {
    expect client.send(proposing) fails e and e.kind is :invalid | :forbidden | :not_found
  }
}

fn compare_log(client: TestClient, model: Model, at: Int) {
  (log, days) = (client.send(Server.weighings.log(at + 1)), model.logged_days(at))
  expect log.map(it => it.day) == days.map(date)
  for i, shown in log {
    expect shown.grams?.units == model.bundles[at].weights.get(days[i])
    expect model.marks(at, days[i]) == shown.marks.map(mark => match mark {
      :entered_late(on) => "late {on.day_number() - date(0).day_number()}"
      :first_entered_as(grams) => "first {grams.units}"
      :erased(grams) => "erased {grams.units}"
    })
  }
}

fn compare_chairs(client: TestClient, who: Person, model: Model, chair_ids: [Text]) {
  (listed, standing) = (client.send(Server.chairs.list()), model.standing())
  expect listed.map(it => copy it.id) == standing.map(chair => copy chair_ids[chair])
  for i, shown in listed {
    chair = standing[i]
    expect shown.owner == name(model.chairs[chair].owner)
      and shown.may_change == model.may_change_chair(who, chair)
    expect shown.bundles.map(it => it.number - 1) == model.claimed(chair)
    expect shown.needed.map(it => (it.part, it.line, it.pieces)) == model.chairs[chair].lines.map(
      it => (it.part, line(it), Int(model.laid_out(chair, it.part).size))
    )
    expect shown.missing == model.missing(chair)
    expect shown.holdup.map(it => it.number - 1) == model.holdup(chair)
    expect shown.status == match model.chairs[chair].joined_on {
      some(day) => :joined(date(day))
      none => if model.is_ready(chair) { :ready } else { :waiting }
    }

    loose_and_dry = model.claimed(chair)
      .filter(at => model.stage(at) == "dry" and not model.is_built(at) and not model.is_green(at))
    expect client.send(Server.joining.warnings(shown.id)) == loose_and_dry.map(at => Warnings {
      number: at + 1,
      is_altered: model.is_altered(at),
      days_unweighed: model.days_unweighed(at),
      pieces_added_on: model.unweighed_gain(at).map(date),
      is_losing_weight: model.is_losing_weight(at),
    })
  }
}

fn compare_agenda(client: TestClient, who: Person, model: Model) {
  shown = client.send(Server.agenda.for_today())
  loose = model.rack().filter(at => not model.is_built(at) and not model.is_green(at))
  wet = loose.filter(at => model.stage(at) != "dry").sorted_by(at => model.days_left(at))
  (due, later) =
    (wet.filter(at => model.days_left(at) <= 0), wet.filter(at => model.days_left(at) > 0))
  weighed = model.rack().filter(at => model.bundles[at].weights.has(model.today))

  expect shown.day == date(model.today)
  expect shown.to_weigh.map(it => it.bundle.number - 1)
    == due.filter(at => model.may_change(who, at))
  expect shown.for_others.map(it => it.bundle.number - 1)
    == due.filter(at => not model.may_change(who, at))
  expect shown.weighed.map(it => it.number - 1) == weighed.filter(at => model.may_change(who, at))
  expect shown.coming_up.map(it => it.bundle.number - 1)
    == later.filter(at => model.may_change(who, at) and not weighed.has(at))
  for it in shown.to_weigh + shown.coming_up + shown.for_others {
    expect it.days_left == model.days_left(it.bundle.number - 1)
  }
}

// ## The model's values, in the server's types

fn name(who: Person) -> Str {
  if who is :maker { "Chairmaker" } else { who.name }
}

fn date(day: Int) -> Date {
  Date.of(2027, 3, 1)?.plus_days(day) else panic("no such day")
}

fn weight(tenths: Int) -> Weight { Weight.of(Grams.units(tenths)) else panic("not a weight") }

// For a day with no weighing, this is what a screen that's behind might still show.
fn weighing(model: Model, at: Int, day: Int) -> Weighing {
  Weighing { day: date(day), grams: weight(model.bundles[at].weights.get(day) else 7000) }
}

fn entry(model: Model, at: Int) -> Entry {
  weighings = model.bundles[at].weights.keys().sorted().map(day => weighing(model, at, day))
  bundle = model.bundles[at]
  details = bundles.Details { ..ash("Parts", bundle.part, bundle.pieces), wood: bundle.wood }
  Entry { number: at + 1, details, weighings }
}

fn contents(model: Model, at: Int) -> Contents {
  bundle = model.bundles[at]
  Contents { number: at + 1, part: bundle.part, wood: bundle.wood, pieces: bundle.pieces }
}

fn tying_question(model: Model, at: Int, into: Int) -> Tying {
  Tying {
    emptied: contents(model, at),
    kept: contents(model, into),
    weighings: entry(model, at).weighings,
  }
}

fn line(listed: ModelLine) -> Line {
  Line {
    count: listed.count.map(count => cutting.Count(count)),
    moisture: if listed.is_green { :green } else { :dry },
  }
}

fn cutting_list(lines: [ModelLine]) -> CuttingList {
  CuttingList { rungs: line(lines[0]), legs: lines.get(1).map(line) }
}

fn plan(model: Model, chair: Int, chair_ids: [Text]) -> Plan {
  details = chairs.Details { name: "Stool", list: cutting_list(model.chairs[chair].lines) }
  Plan { id: chair_ids[chair], details, numbers: model.claimed(chair).map(at => at + 1) }
}

fn proposal(model: Model, chair: Int, chair_ids: [Text]) -> Proposal {
  shares = model.claimed(chair).map(at => Share {
    lot: Lot { number: at + 1, part: model.bundles[at].part, pieces: model.bundles[at].pieces },
    used: model.used(chair, at),
  })

  Proposal { id: chair_ids[chair], details: plan(model, chair, chair_ids).details, shares }
}

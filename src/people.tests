import calls { ExportCall }
import random { Rng }
import tasks
import test_tabs { BrowserTab, css }
import server/scenarios { anonymous, checkpoint, kill, start, wait }
import ./helpers {
  chairmaker, gets_in, id_of, invited, mailed_code, names_listed, send_invitation, signed_in,
}
import ./main { play, race_rounds }
import ./people
import ./reset
import ./roles { Role }

test "the chairmaker invites another, demotes them, and disables them" with scenarios, test_tabs {
  play(() => {
    (office, since) = (chairmaker().open_tab("/account"), checkpoint())
    office.click("People")
    office.type("Their name", "ann")
    office.type("Their email", "ann@example.com")
    office.type("Their role", "chairmaker")
    office.click("Invite")
    anonymous().send(Server.reset.set_password(mailed_code("ann", since), "a-password"))

    ann = signed_in("ann")
    expect ann.send(Server.people.list()).size == 2
    office.click("Manage ann")
    office.click("Make a student")
    office.click("OK")
    expect ann.send(Server.people.list()) fails e and e.kind is :forbidden
    office.click("Manage ann")
    office.click("Disable")
    expect ann.send(Server.people.list()) fails e and e.kind is :signed_out
  })
}

test "a student can't invite anyone, give a role or disable anyone" with scenarios {
  play(() => {
    ((ann, ann_id), (_, bo_id)) = (invited("ann"), invited("bo"))
    inviting = Server.people.invite("cy", "cy@example.com", :student)
    expect ann.send(inviting) fails e and e.kind is :forbidden
    expect ann.send(Server.people.set_role(ann_id, :chairmaker)) fails e and e.kind is :forbidden
    expect ann.send(Server.people.set_disabled(bo_id, true)) fails e and e.kind is :forbidden
  })
}

test "a chairmaker can disable another, even the first, but not themselves" with scenarios {
  play(() => {
    ((ann, ann_id), first) = (invited("ann", :chairmaker), chairmaker())
    ann.send(Server.people.set_disabled(id_of(ann, "maker"), true))
    expect first.send(Server.people.list()) fails e and e.kind is :signed_out
    expect ann.send(Server.people.set_disabled(ann_id, true)) fails e and e.kind is :forbidden
  })
}

// ## The invitations of a chairmaker who has gone

type Removal = disabling | demoting

fn removing(id: Str, removal: Removal) -> ExportCall<()> {
  match removal {
    :disabling => Server.people.set_disabled(id, true)
    :demoting => Server.people.set_role(id, :student)
  }
}

test "disabling or demoting a chairmaker withdraws her invitations for good, and nobody else's"
    with scenarios {
  play(() => {
    ((ann, ann_id), first) = (invited("Ann", :chairmaker), chairmaker())
    hers = [send_invitation(ann, "Bo", :chairmaker), send_invitation(ann, "Cy")]
    other = send_invitation(first, "Di")
    first.send(removing(ann_id, each(Removal.disabling, Removal.demoting)))
    expect not gets_in(hers[0]) and not gets_in(hers[1])
    expect names_listed(first) == ["Chairmaker", "Ann", "Di"]

    first.send(Server.people.set_disabled(ann_id, false))
    first.send(Server.people.set_role(ann_id, :chairmaker))
    expect not gets_in(hers[0]) and not gets_in(hers[1]) and gets_in(other)
    expect names_listed(first) == ["Chairmaker", "Ann", "Di"]
  })
}

test "an invitation is whoever's sent it last, and one that has been accepted stands"
    with scenarios {
  play(() => {
    ((ann, ann_id), first) = (invited("Ann", :chairmaker), chairmaker())
    expect gets_in(send_invitation(ann, "Bo"))
    older = send_invitation(ann, "Cy")
    newer = send_invitation(first, "Cy")
    _ = send_invitation(first, "Di")
    taken_over = send_invitation(ann, "Di")
    first.send(Server.people.set_disabled(ann_id, true))
    expect not gets_in(older) and gets_in(newer) and not gets_in(taken_over)
    expect signed_in("bo").send(Server.account.me()).name == "Bo"
  })
}

test "People says that her invitations will go, and backing out keeps them"
    with scenarios, test_tabs {
  play(() => {
    _ = send_invitation(invited("Ann", :chairmaker).0, "Bo")
    (office, choice) = (chairmaker().open_tab("/people"), each("Disable", "Make a student"))
    for answer in ["Cancel", "OK"] {
      expect office.is_visible("Manage Bo")
      office.click("Manage Ann")
      office.click(choice)
      expect office.is_visible(
        "This withdraws every invitation from Ann that hasn't been accepted, and any whose sender is unknown."
      )
      office.click(answer)
      wait(10s)
    }

    expect office.is_visible("Manage Ann") and not office.is_visible("Manage Bo")
  })
}

test "an invitation that's disabled, or whose link was asked for again, is withdrawn too"
    with scenarios {
  play(() => {
    ((ann, ann_id), first) = (invited("Ann", :chairmaker), chairmaker())
    _ = (send_invitation(ann, "Bo"), send_invitation(ann, "Cy"))
    first.send(Server.people.set_disabled(id_of(first, "bo"), true))
    wait(11m)
    since = checkpoint()
    anonymous().send(Server.reset.send_link("cy@example.com"))
    code = mailed_code("cy", since)
    first.send(Server.people.set_disabled(ann_id, true))
    expect not gets_in(code) and names_listed(first) == ["Chairmaker", "Ann"]
  })
}

test "an invitation that races its sender's removal is refused or withdrawn" with scenarios {
  set_time_limit(2m)
  play(() => {
    ((_, ann_id), first) = (invited("Ann", :chairmaker), chairmaker())
    (rounds, removal) = (race_rounds(), removing(ann_id, each(Removal.disabling, Removal.demoting)))
    inviting = Server.people.invite("Bo", "bo@example.com", :chairmaker)
    simulate(only: [], () => {
      for round in 0..rounds {
        racing = [signed_in("ann").new_call(inviting), first.new_call(removal)]
        statuses = tasks.map_index(2, i => racing[(i + round) % 2].send().status())
        expect statuses[round % 2] is 200 | 401 | 403 and statuses[1 - round % 2] == 200
        expect names_listed(first) == ["Chairmaker", "Ann"]
        first.send(Server.people.set_disabled(ann_id, false))
        first.send(Server.people.set_role(ann_id, :chairmaker))
      }
    })
  })
}

// A link that was mailed, in a plain model. `sender` is a position among the colleagues.
data Link { invitee: Text, sender: Int, code: Text, is_live: Bool = true }

data Colleague { login: Text, id: Text, is_disabled: Bool = false, is_student: Bool = false }

test "a link works just if it's the latest, and its sender has been a chairmaker ever since" (
  seed: u32,
) with scenarios {
  set_time_limit(2m)
  play(() => {
    var colleagues = ["maker", "ann", "bo"].map(login => Colleague {
      login,
      id: if login == "maker" { id_of(chairmaker(), login) } else { invited(login, :chairmaker).1 },
    })

    var rng = random.new(seed), links = List<Link>(), joined = List<Text>()
    for step in 1..=40 {
      take_step(edit rng, edit colleagues, edit links, edit joined)
      if step == 20 {
        kill()
        start([])
      }

      viewer = colleagues.first_where(is_serving) else panic("nobody can remove herself")
      pending = signed_in(viewer.login).send(Server.people.list()).filter(it => it.is_invited)
      expect pending.map(it => copy it.name).sorted()
        == links.filter(it => it.is_live).map(it => copy it.invitee).sorted()
    }

    for link in links { expect gets_in(link.code) == link.is_live }
    for name in joined {
      expect signed_in(name).send(Server.account.me()).name == name
    }
  })
}

fn is_serving(colleague: Colleague) -> Bool {
  not colleague.is_disabled and not colleague.is_student
}

fn take_step(
  edit rng: Rng,
  edit colleagues: List<Colleague>,
  edit links: List<Link>,
  edit joined: List<Text>,
) {
  (actor, other) = (rng.below(3), rng.below(3))
  if not is_serving(colleagues[actor]) { return }
  (client, invitee) = (signed_in(colleagues[actor].login), "guest{rng.below(6)}")
  match rng.below(10) {
    0..=4 if not joined.has(invitee) => {
      code = send_invitation(client, invitee, Role.all[rng.below(2)])
      for edit link in links { link.is_live = link.is_live and link.invitee != invitee }
      links.push(Link { invitee, sender: actor, code })
    }
    5 => for edit link in links {
      if link.invitee != invitee { continue }
      expect gets_in(link.code) == link.is_live
      if link.is_live { joined.push(invitee) }
      link.is_live = false
    }
    6..=7 if other != actor => {
      colleagues[other].is_disabled = not colleagues[other].is_disabled
      client.send(Server.people.set_disabled(colleagues[other].id, colleagues[other].is_disabled))
    }
    8..=9 if other != actor => {
      colleagues[other].is_student = not colleagues[other].is_student
      role = if colleagues[other].is_student { Role.student } else { Role.chairmaker }
      client.send(Server.people.set_role(colleagues[other].id, role))
    }
    else => {}
  }

  for edit link in links {
    link.is_live = link.is_live and is_serving(colleagues[link.sender])
  }
}

// ## On a phone

fn add_person(
  name: Str,
  login: Str,
  role: Role,
  is_invited: Bool = false,
  is_disabled: Bool = false,
) {
  (maker, since) = (chairmaker(), checkpoint())
  maker.send(Server.people.invite(name, "{login}@example.com", role))
  if not is_invited { expect gets_in(mailed_code(login, since)) }
  if is_disabled {
    maker.send(Server.people.set_disabled(id_of(maker, login), true))
  }
}

// Whether anything in a row is cut off, or People scrolls sideways.
fn is_cut_off(tab: BrowserTab) -> Bool {
  tab.overflows_horizontally(css("html, .list, .list li, .list li > div, .list small"))
}

test "on a phone, People shows who's disabled and who's invited" with scenarios, test_tabs {
  play(() => {
    long = "c".repeat(48)
    add_person("Margaret Wilson", "margaret.wilson", :student, is_disabled: true)
    add_person("Christopher Hall", "christopher.hall", :chairmaker, is_invited: true)
    add_person("Cy", long, :chairmaker, is_invited: true)
    tab = chairmaker().open_tab("/people")
    for width in [360, 390] {
      tab.resize(width, 800)
      expect tab.texts(css(".list small"))[1..] == [
        "margaret.wilson@example.com · student, disabled",
        "christopher.hall@example.com · chairmaker, invited",
        "{long}@example.com · chairmaker, invited",
      ]
      expect not is_cut_off(tab)
    }
  })
}

test "no row of People is cut off, whatever its name, address, role and standing, at any width"
    with scenarios, test_tabs {
  set_time_limit(2m)
  play(() => {
    (name_size, login_size) = each((2, 2), (100, 2), (2, 30), (100, 64))
    var endings = List<Text>()
    for role in Role.all {
      for standing in ["", ", invited", ", disabled", ", invited, disabled"] {
        add_person(
          "{endings.size}".pad_start(name_size, fill: 'W'),
          "{endings.size}".pad_start(login_size, fill: 'w'),
          role,
          is_invited: standing.contains("invited"),
          is_disabled: standing.contains("disabled"),
        )
        endings.push("{role.name}{standing}")
      }
    }

    tab = chairmaker().open_tab("/people")
    expect tab.texts(css(".list small"))[1..].map(it => Text(it.cut_text(" · ").1 else ""))
      == endings
    cut_off_at = [360, 390, 480, 640, 768, 1024, 1440].filter(width => {
      tab.resize(width, 800)
      is_cut_off(tab)
    })

    expect cut_off_at == []
  })
}

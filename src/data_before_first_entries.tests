// Scenes on data that was saved before senders and first entries were kept. The files that it
// embeds are what commit 647a3d5 wrote in a scene, so don't edit them.
//
// They have a second chairmaker, Jo, two students named Sam, and a pending invitation for Di. The
// first Sam's bundle No. 1 is dry and claimed for a bench, and the other's No. 2 is built in.
import calls { Edit }
import test_tabs
import server/scenarios { kill, start }
import ../share/drying { february }
import ./bundles
import ./chairs
import ./helpers {
  chair_shown, chairmaker, gets_in, id_of, log_shown, names_listed, rename_to, send_invitation,
  set_pieces, signed_in,
}
import ./main { play_on_logs }
import ./people
import ./weighings

with scenarios, test_tabs

const log_0: [u8] = embed "data_before_first_entries/state.0"
const log_1: [u8] = embed "data_before_first_entries/state.1"
const log_end: [u8] = embed "data_before_first_entries/state.end"
const dis_code = "f3d725dee50cce518cee372a05bdf78n"

fn play_on_old_data(scene: fn()) { play_on_logs(log_0, log_1, log_end, scene) }

test "names that were already shared stay, but can't be changed to another spelling of the same" {
  play_on_old_data(() => {
    sam = signed_in("sam")
    rename_to(sam, "Sam")
    expect rename_to(sam, "SAM") fails e and e.field == "name"
    expect names_listed(chairmaker()) == ["Chairmaker", "Sam", "Sam", "Jo", "Di"]
  })
}

test "an old weighing counts as first entered on its own day, at the weight that it had" {
  play_on_old_data(() => {
    sam = signed_in("sam")
    expect log_shown(sam) == [
      "Feb 28, 2027", "600 g", "−0.5 g", "",
      "Feb 25, 2027", "600.5 g", "−0.5 g", "",
      "Feb 22, 2027", "601 g", "first", "",
    ]
    expect sam.send(Server.chairs.list()).map(it => it.status is :ready) == [true, false]
    expect sam.send(Server.bundles.one(2)).is_built

    _ = sam.send(Server.weighings.correct(1, february(28), Edit.of(600.0, 600.4)))
    kill()
    start([])
    expect log_shown(sam)[..8] == [
      "Feb 28, 2027", "600.4 g", "−0.1 g", "First entered as 600 g",
      "Feb 25, 2027", "600.5 g", "−0.5 g", "",
    ]
  })
}

test "an old bundle has no warning about added pieces until it gains some" {
  play_on_old_data(() => {
    sam = signed_in("sam")
    bench = sam.send(Server.chairs.list())[0].id
    expect chair_shown(sam, bench) == ["Ready to join", "Dry"]
    set_pieces(chairmaker(), 1, 99)
    expect chair_shown(sam, bench)
      == ["Ready to join", "Dry", "Pieces added on Mar 3, so weigh it again"]
  })
}

test "an invitation whose sender is unknown goes with any chairmaker" {
  play_on_old_data(() => {
    (stayer, leaver) = each(("maker", "jo"), ("jo", "maker"))
    client = signed_in(stayer)
    id = id_of(client, leaver)
    client.send(each(Server.people.set_disabled(id, true), Server.people.set_role(id, :student)))
    expect not gets_in(dis_code) and not names_listed(client).has("Di")
  })
}

test "an old invitation outlasts changes to students, and enabling a chairmaker" {
  play_on_old_data(() => {
    maker = chairmaker()
    maker.send(Server.people.set_role(id_of(maker, "sam"), :student))
    maker.send(Server.people.set_disabled(id_of(maker, "sam"), true))
    maker.send(Server.people.set_role(id_of(maker, "samuel"), :chairmaker))
    maker.send(Server.people.set_disabled(id_of(maker, "jo"), false))
    expect gets_in(dis_code)
  })
}

test "once an old invitation is sent again, its sender is known" {
  play_on_old_data(() => {
    maker = chairmaker()
    code = send_invitation(maker, "Di")
    maker.send(Server.people.set_disabled(id_of(maker, "jo"), true))
    expect gets_in(code)
  })
}

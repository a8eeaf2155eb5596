// The notice about spares' tags lasts until whoever joined the chair dismisses it.
import random
import test_tabs { BrowserTab, css, open_tab }
import server/scenarios { becomes_true, kill, start, wait }
import ./helpers { dry_rungs, sign_in_by_form, signed_in, stool_with, student }
import ./main { play }

with scenarios, test_tabs

fn notices_shown(tab: BrowserTab) -> List<Text> { tab.texts(css(".tag-notices span")) }

fn change_user(tab: BrowserTab, name: Str) {
  tab.click("Account menu")
  tab.click("Sign out")
  expect notices_shown(tab) == []
  sign_in_by_form(tab, name, "a-password")
  expect tab.is_visible("Account menu")
}

test "Ann's notice outlasts a reload and Bo's visit to her browser, until she dismisses it" {
  play(() => {
    (ann, _) = (student("Ann"), student("Bo"))
    tab = open_tab("/chairs/{stool_with(ann, [dry_rungs(ann, 14)])}")
    sign_in_by_form(tab, "ann", "a-password")
    tab.click("Mark as joined")
    tab.click("Yes, it's joined")
    told: List<Text> = ["Write No. 2 on a new tag for the 2 rungs from No. 1."]
    expect notices_shown(tab) == told and tab.is_focused(css(".tag-notices"))
    tab.reload()
    expect notices_shown(tab) == told

    change_user(tab, "bo")
    expect notices_shown(tab) == []
    change_user(tab, "ann")
    expect notices_shown(tab) == told

    tab.click("Dismiss")
    expect notices_shown(tab) == []
    tab.reload()
    expect notices_shown(tab) == [] and tab.is_visible("Account menu")
  })
}

test "a notice comes and goes in another browser of hers within two seconds, with no reload" {
  play(() => {
    ann = student("Ann")
    stool = stool_with(ann, [dry_rungs(ann, 14)])
    (first, second) = (open_tab("/chairs/{stool}"), open_tab("/", browser: "phone"))
    sign_in_by_form(first, "ann", "a-password")
    sign_in_by_form(second, "ann", "a-password")
    first.click("Mark as joined")
    first.click("Yes, it's joined")
    told: List<Text> = ["Write No. 2 on a new tag for the 2 rungs from No. 1."]
    expect becomes_true(2s, () => notices_shown(second) == told) and notices_shown(first) == told

    second.click("Dismiss")
    expect becomes_true(2s, () => notices_shown(first) == [])
  })
}

// What becomes of the reply to a joining.
type Reply = heard | lost_to_reload | lost_to_network

test "each person sees just the notices of their joinings that they haven't dismissed" {
  set_time_limit(5m)
  seed = each(0..16)  // A run takes several seconds.
  play(() => {
    (_, _) = (student("Ann"), student("Bo"))
    logins: List<Text> = ["ann", "maker", "bo"]
    var rng = random.new(seed), tab = open_tab("/"), who = 0
    var expected = List.filled(3, List<Text>())
    sign_in_by_form(tab, "ann", "a-password")
    for _ in 1..=20 {
      match rng.below(8) {
        0..=2 => {
          // The chairmaker joins one of Ann's chairs.
          owner = if logins[who] == "bo" { "bo" } else { "ann" }
          expected[who].extend(join_stool(tab, owner, rng.below(4), Reply.all[rng.below(3)]))
        }
        3 => tab.reload()
        4 => {
          tab.close()
          kill()
          start([])
          tab = open_tab("/")
        }
        5..=6 => {
          who = rng.below(3)
          change_user(tab, logins[who])
        }
        else => if not expected[who].is_empty() {
          at = rng.below(expected[who].size)
          tab.click(css(".tag-notices > :nth-child({at + 1}) button"))
          _ = expected[who].remove(at)
        }
      }

      expect notices_shown(tab) == expected[who]
    }
  })
}

// Joins a new stool in this tab, and returns the notices that this calls for.
fn join_stool(tab: BrowserTab, owner: Str, spare: Int, reply: Reply) -> List<Text> {
  client = signed_in(owner)
  rungs = dry_rungs(client, 12 + spare)
  tab.visit("/chairs/{stool_with(client, [rungs])}")
  tab.click("Mark as joined")
  match reply {
    :heard => tab.click("Yes, it's joined")
    :lost_to_reload => {
      tab.set_network(:late_reply(5s))
      tab.click("Yes, it's joined")
      tab.reload()
      wait(1m)  // Until then, the page would take the next joining for a repeat, and stop it.
    }
    :lost_to_network => {
      tab.set_network(:lost_reply(1000))
      tab.click("Yes, it's joined")
      wait(2m)
      tab.set_network(:ok)
    }
  }

  if spare == 0 { return [] }
  pieces = spare.with_noun("rung", "rungs")
  ["Write No. {rungs + 1} on a new tag for the {pieces} from No. {rungs}."]
}

// The notice about spares' tags lasts until whoever joined the chair dismisses it.
import test_tabs { BrowserTab, css, open_tab }
import server/scenarios
import ./account { sign_in_by_form }
import ./main { play }
import ./people { student }
import ./spares { dry_rungs, stool_with }

with scenarios, test_tabs

fn notices_shown(tab: BrowserTab) -> List<Text> { tab.texts(css(".tag-notices span")) }

fn change_user(tab: BrowserTab, name: Str) {
  tab.click("Account menu")
  tab.click("Sign out")
  expect notices_shown(tab) == []
  sign_in_by_form(tab, name, "a-password")
  expect tab.is_visible("Account menu")
}

test "Ann's notice outlasts a reload and Bo's visit to her browser, until she dismisses it" {
  play(() => {
    (ann, _) = (student("Ann"), student("Bo"))
    tab = open_tab("/chairs/{stool_with(ann, [dry_rungs(ann, 14)])}")
    sign_in_by_form(tab, "ann", "a-password")
    tab.click("Mark as joined")
    tab.click("Yes, it's joined")
    told: List<Text> = ["Write No. 2 on a new tag for the 2 rungs from No. 1."]
    expect notices_shown(tab) == told
    tab.reload()
    expect notices_shown(tab) == told

    change_user(tab, "bo")
    expect notices_shown(tab) == []
    change_user(tab, "ann")
    expect notices_shown(tab) == told

    tab.click("Dismiss")
    expect notices_shown(tab) == []
    tab.reload()
    expect notices_shown(tab) == [] and tab.is_visible("Account menu")
  })
}

// Scenes on data that was saved before cutting lists. The files that it embeds are what commit
// 98b9f50 wrote in a scene, so don't edit them.
//
// Ann's stool is joined, and its parts were saved as slats, rungs and slats again. It has No. 1 (8
// rungs) and No. 2 (8 slats). Her bench lists legs, and has No. 3 (8 dry rungs) and No. 4 (4 wet
// legs).
import test_tabs { css }
import server/scenarios
import ../share/cutting { CuttingList, Line }
import ./bundles
import ./chairs
import ./helpers { signed_in }
import ./main { play_on_logs }

with scenarios, test_tabs

const log_0: [u8] = embed "data_before_cutting_lists/state.0"
const log_1: [u8] = embed "data_before_cutting_lists/state.1"
const log_end: [u8] = embed "data_before_cutting_lists/state.end"

test "an old chair lists its parts, all dry and with no counts, and is otherwise as it was" {
  play_on_logs(log_0, log_1, log_end, () => {
    ann = signed_in("ann")
    [stool, bench] = ann.send(Server.chairs.list()) else panic("there are two")
    expect stool.details.list == CuttingList { slats: Line {} }
    expect bench.details.list == CuttingList { legs: Line {} }
    expect ann.open_tab("/chairs").texts(css(".readiness"))
      == ["Held up by No. 4 Bench legs.", "Put together on Mar 1, 2027."]
    expect ann.open_tab("/chairs/{stool.id}").texts(css(".claimed :is(.muted, .badge)"))
      == ["Ash rungs · 8 pieces · Ann", "Built in", "Ash slats · 8 pieces · Ann", "Built in"]
  })
}

test "an old chair's wet legs can be made green, and then all of its pieces are built in" {
  play_on_logs(log_0, log_1, log_end, () => {
    ann = signed_in("ann")
    tab = ann.open_tab("/chairs")
    tab.click("Bench")
    tab.click("Edit")
    tab.type("Legs, dry or green", "Green")
    tab.click("Save changes")
    tab.click("Mark as joined")
    tab.click("Yes, it's joined")
    expect tab.texts(css(".claimed :is(.muted, .badge)"))
      == ["Ash rungs · 8 pieces · Ann", "Built in", "Ash legs · 4 pieces · Ann", "Built in green"]
    expect ann.send(Server.bundles.list()).size == 4
  })
}

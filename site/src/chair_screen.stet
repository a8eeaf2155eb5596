// One chair: what it's waiting for, and the button that records its joining.
import calls
import icons { Icon }
import router
import widgets/dialog
import ../../src/chairs { Chair, Plan }
import ../../src/joining
import ./chair_bundles { ClaimedBundles, FreeBundles, Tallies }
import ./chair_drawing { ChairDrawing }
import ./chair_forms { EditChairDialog }
import ./chair_parts { Readiness, StatusBadge }
import ./join_button { JoinButton }
import ./layout { Shell }
import ../../src/claims

view ChairScreen(id: Text) at "/chairs/{id}" in Shell {
  live chair = await Server.chairs.one(id)
  live warnings = await Server.joining.warnings(id)
  live free = await Server.claims.free_bundles()

  <title>{@chair.details.name}</title>
  <header>
    <hgroup><h1>{@chair.details.name}</h1><p>"By {@chair.owner}"</p></hgroup>
    if @chair.may_change { <ChairButtons chair={@chair}/> }
  </header>
  <div class="workbench">
    <div class="card portrait">
      <ChairDrawing chair={@chair}/>
      <StatusBadge chair={@chair}/>
      <Readiness chair={@chair}/>
      <JoinButton chair={@chair} warnings={@warnings}/>
    </div>
    <div class="stack">
      <Tallies chair={@chair}/>
      <ClaimedBundles chair={@chair} warnings={@warnings}/>
      if @chair.may_change { <FreeBundles chair={@chair} free={@free}/> }
    </div>
  </div>
}

fn plan_of(chair: Chair) -> Plan {
  Plan { id: chair.id, details: chair.details, numbers: chair.bundles.map(it => it.number) }
}

view ChairButtons(chair: Chair) {
  live decision = calls.deciding_on(plan_of(chair))
  var is_editing = false

  fn remove() {
    (question, detail) = ("Remove {chair.details.name}?", "Its bundles stay on the rack.")
    if await dialog.confirm(question, detail, accept: "Remove it", is_destructive: true) {
      await Server.chairs.remove(@decision.seen)
      router.replace("/chairs")
    }
  }

  <button class="ghost" on.click={@is_editing = true}><Icon name={icons.pencil}/>"Edit"</button>
  <button class="ghost" on.click={await remove()}><Icon name={icons.trash}/>"Remove"</button>
  if @is_editing {
    <EditChairDialog chair={chair} on.close={@is_editing = false}/>
  }
}

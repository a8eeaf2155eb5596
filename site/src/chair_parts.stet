// The small views that stand for a chair wherever it's listed.
import locale
import ../../share/cutting { Tally }
import ../../src/chairs { Chair, Status }
import ./chair_drawing { ChairDrawing }
import ./wording

pub table tone_of(status: Status) -> Literal {
  :waiting   => "stage-drying"
  :ready     => "stage-dry"
  :joined(_) => "stage-built"
}

table title_of(status: Status) -> Str {
  :waiting   => "Waiting"
  :ready     => "Ready to join"
  :joined(_) => "Joined"
}

pub view StatusBadge(chair: Chair) {
  <span class="badge stage {tone_of(chair.status)}">{title_of(chair.status)}</span>
}

// Says what a chair is waiting for, if anything.
pub view Readiness(chair: Chair) {
  <p class="readiness">
    match chair.status {
      :joined(day) => "Put together on {locale.date(day)}."
      :ready => "Nothing is holding it up."
      :waiting => <Obstacles chair={chair}/>
    }
  </p>
}

view Obstacles(chair: Chair) {
  if chair.holdup is some(bundle) {
    others = chair.bundles.count(it => it.stage is not :dry and not it.is_green) - 1
    "Held up by "
    <a href="/bundles/{bundle.number}">{wording.bundle_name(bundle)}</a>
    if others > 0 { " and {others} more. " } else { ". " }
  }
  if not chair.missing.is_empty() {
    "Still needs {locale.list(chair.needed.filter(it => it.is_short()).map(lacking))}."
  }
}

fn lacking(tally: Tally) -> Text {
  tally.shortfall() else if tally.part is :seat { "a seat" } else { tally.part.name }
}

pub view ChairCard(chair: Chair) {
  dry_count = chair.bundles.count(it => it.stage is :dry)
  green_count = chair.bundles.count(it => it.stage is not :dry and it.is_green)

  <li class="card chair-card">
    <ChairDrawing chair={chair}/>
    <div>
      <h3><a href="/chairs/{chair.id}">{chair.details.name}</a></h3>
      <small class="muted">
        {chair.owner}
        if not chair.bundles.is_empty() {
          " · {dry_count} of {chair.bundles.size.with_noun("bundle", "bundles")} dry"
        }
        if green_count > 0 { ", {green_count} green" }
      </small>
      <StatusBadge chair={chair}/>
      <Readiness chair={chair}/>
    </div>
  </li>
}

// The first screen: what to weigh today, and how the chairs are coming along.
import locale
import ../../src/agenda { Agenda, Due }
import ../../src/bundles { Bundle }
import ../../src/chairs { Chair }
import ./bundle_forms { NewBundleButton }
import ./bundle_parts { BundleRow }
import ./chair_parts { ChairCard }
import ./layout { Shell }
import ./weighing_form { WeighingForm }
import ./wording

view TodayScreen() at "/" in Shell {
  live today = await Server.agenda.for_today()
  live all_chairs = await Server.chairs.list()

  <title>"Today"</title>
  <header>
    <hgroup>
      <h1>{headline(@today.to_weigh.size)}</h1><p>{locale.date(@today.day, :full)}</p>
    </hgroup>
    <NewBundleButton/>
  </header>
  <div class="workbench">
    <div class="stack">
      <ToWeigh today={@today}/>
      <Weighed weighed={@today.weighed}/>
      <DueList title="Coming up" listed={@today.coming_up} class="coming-up"/>
      <DueList title="For the others to weigh" listed={@today.for_others} class="for-others"/>
    </div>
    <ChairsUnderWay under_way={@all_chairs.filter(it => it.may_change)}/>
  </div>
}

fn headline(count: Int) -> Text {
  if count == 0 {
    "Nothing to weigh today"
  } else {
    "{count.with_noun("bundle", "bundles")} to weigh today"
  }
}

view ToWeigh(today: Agenda) {
  <section class="panel to-weigh">
    <h2>"For the scale"</h2>
    if today.to_weigh.is_empty() {
      <p class="empty">
        "Nothing is due. When you've shaped some parts, tie them up and label the bundle."
      </p>
    }
    <ul class="bundle-rows" tabindex="-1">
      for due in today.to_weigh key due.bundle.number {
        <BundleRow bundle={due.bundle} remark={reminder(due)}>
          <WeighingForm bundle={due.bundle} today={today.day}/>
        </BundleRow>
      }
    </ul>
  </section>
}

view Weighed(weighed: List<Bundle>) {
  if not weighed.is_empty() {
    <section class="panel weighed">
      <h2>"Weighed today"</h2>
      <ul class="bundle-rows">
        for bundle in weighed {
          <BundleRow bundle={bundle} remark={wording.verdict(bundle)}/>
        }
      </ul>
    </section>
  }
}

view DueList(title: Str, listed: List<Due>, ...section) {
  if not listed.is_empty() {
    <section class="panel" ...>
      <h2>{title}</h2>
      <ul class="bundle-rows">
        for due in listed key due.bundle.number {
          <BundleRow bundle={due.bundle} remark={reminder(due)}/>
        }
      </ul>
    </section>
  }
}

fn reminder(due: Due) -> Text {
  last = due.bundle.weighings.last() else return "Needs its first weighing"
  "{deadline(due.days_left)} · {wording.grams(last.grams)} on {wording.short_date(last.day)}"
}

fn deadline(days_left: Int) -> Text {
  if days_left < 0 { return "{days_left.abs().with_noun("day", "days")} late" }
  match days_left {
    0 => "Due today"
    1 => "Due tomorrow"
    else => "Due in {days_left} days"
  }
}

view ChairsUnderWay(under_way: List<Chair>) {
  <section class="panel under-way">
    <h2>"Chairs under way"</h2>
    if under_way.is_empty() { <p class="empty"><a href="/chairs">"Start a chair"</a></p> }
    <ul class="chair-cards">
      for chair in under_way.sorted_by(it => it.status is not :ready) { <ChairCard chair={chair}/> }
    </ul>
  </section>
}

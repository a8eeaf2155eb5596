// One bundle: whether it's dry and why, and its weighings.
import calls
import icons { Icon }
import locale
import router
import widgets/dialog
import ../../src/bundles { Bundle, Entry }
import ../../src/tying
import ../../src/weighings
import ../../src/workshop
import ./bundle_forms { EditBundleDialog }
import ./bundle_parts { BundleName, Kin, StageBadge }
import ./charts { Charts }
import ./layout { Shell }
import ./tie_button { TieButton }
import ./weighing_form { WeighingForm }
import ./weighing_log { WeighingLog }
import ./wording

view BundleScreen(number: Int) at "/bundles/{number}" in Shell {
  live bundle = await Server.bundles.one(number)
  live log = await Server.weighings.log(number)
  live today = await Server.workshop.today()
  live choices = await Server.tying.choices(number)

  <title>{wording.bundle_name(@bundle)}</title>
  <header>
    <hgroup>
      <h1><BundleName bundle={@bundle}/></h1>
      <p>
        "{wording.contents(@bundle)} · {@bundle.owner}"
        if @bundle.chair is some(chair) {
          if @bundle.is_built { " · built into " } else { " · claimed for " }
          <a href="/chairs/{chair.id}">{chair.name}</a>
        }
        <Kin bundle={@bundle}/>
      </p>
    </hgroup>
    if @bundle.may_change { <BundleButtons bundle={@bundle}/> }
  </header>
  if not @bundle.details.note.is_blank() { <p class="note">{@bundle.details.note}</p> }
  <div class="verdict {bundle_parts.tone_of(@bundle)}">
    <StageBadge bundle={@bundle}/>
    <p>{wording.verdict(@bundle)}</p>
    if @bundle.may_change {
      <WeighingForm bundle={@bundle} today={@today} asks_day={true}/>
    }
  </div>
  <TieButton bundle={@bundle} choices={@choices}/>
  <Charts bundle={@bundle}/>
  <Figures bundle={@bundle}/>
  <section>
    <h2>"Weighings"</h2>
    <WeighingLog bundle={@bundle} log={@log}/>
  </section>
}

view BundleButtons(bundle: Bundle) {
  live decision = calls.deciding_on(Entry {
    number: bundle.number,
    details: bundle.details,
    weighings: bundle.weighings,
  })

  var is_editing = false

  fn remove() {
    question = "Remove {wording.bundle_name(bundle)}?"
    if await dialog.confirm(
      question,
      "Its weighings go with it.",
      accept: "Remove it",
      is_destructive: true,
    ) {
      await Server.bundles.remove(@decision.seen)
      router.replace("/bundles")
    }
  }

  <button class="ghost" on.click={@is_editing = true}><Icon name={icons.pencil}/>"Edit"</button>
  <button class="ghost" on.click={await remove()}><Icon name={icons.trash}/>"Remove"</button>
  if @is_editing {
    <EditBundleDialog bundle={bundle} on.close={@is_editing = false}/>
  }
}

view Figures(bundle: Bundle) {
  first = bundle.weighings.first() else return
  last = bundle.weighings.last() else return
  change = last.grams - first.grams
  days: Int = last.day.day_number() - first.day.day_number()

  <dl class="stats">
    <div>
      <dt>"First weight"</dt><dd>{wording.grams(first.grams)}</dd><dd>{locale.date(first.day)}</dd>
    </div>
    <div>
      <dt>"Latest weight"</dt><dd>{wording.grams(last.grams)}</dd><dd>{locale.date(last.day)}</dd>
    </div>
    <div>
      <dt>
        if change > 0.0 { "Weight gained" } else { "Water lost" }
      </dt>
      <dd>{locale.percent(F64(change.abs().units) / F64(first.grams.units))}</dd>
      <dd>"{wording.grams(change.abs())} in {days.with_noun("day", "days")}"</dd>
    </div>
  </dl>
}

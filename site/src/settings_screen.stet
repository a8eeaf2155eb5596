// Where the chairmaker says what counts as dry.
import editing { Draft }
import text_search
import widgets/combobox
import widgets/toasts
import ../../share/drying { Tolerance }
import ../../src/bundles
import ../../src/workshop { Settings }
import ./layout { Shell }
import ./wording

view SettingsScreen() at "/settings" in Shell {
  live saved = await Server.workshop.settings()
  live zones = await Server.workshop.zone_names()

  <title>"Settings"</title>
  <header>
    <hgroup>
      <h1>"Settings"</h1><p>"These hold for every bundle that isn't built in yet."</p>
    </hgroup>
  </header>
  <SettingsForm saved={@saved} zones={@zones}/>
}

view SettingsForm(saved: Settings, zones: List<Text>) {
  var draft = Draft.of(saved)
  var search = ""
  live matches =
    zones.map(zone => zone_option(zone)).filter(it => text_search.contains(it.label, @search))

  <form
    class="card settings"
    edits={edit @draft}
    key={1}
    on.submit={
      await Server.workshop.change(form)
      toasts.show("The settings have been saved.", kind: :success)
    }
  >
    <div>
      <label>
        "Tolerance in grams" <input value={edit @draft.tolerance} inputmode="decimal" required/>
      </label>
      <small class="muted">
        "A bundle is dry once its last three weighings are no further apart than this."
      </small>
      if @draft.tolerance.value() is some(tolerance) { <Preview tolerance={tolerance}/> }
    </div>
    <div>
      <label>
        "Days between weighings"
        <input value={edit @draft.days_between} inputmode="numeric" required/>
      </label>
      <small class="muted">
        "After this long, a bundle that isn't dry is back on the day's list."
      </small>
    </div>
    <div>
      <label>
        "Time zone"
        <combobox.SelectField
          value={edit @draft.zone}
          options={@matches}
          saved={saved.zone.map(zone => zone_option(zone))}
          on.search={@search = value}
          required
        />
      </label>
      <small class="muted">
        "Search by a large city. The workshop's day begins at midnight there."
      </small>
    </div>
    <footer><button class="primary">"Save settings"</button></footer>
  </form>
}

fn zone_option(zone: Str) -> combobox.Option {
  combobox.Option { value: zone, label: zone.replace("_", " ") }
}

// What a tolerance would do, before it's saved.
view Preview(tolerance: Tolerance) {
  live all = Server.bundles.list()
  live rack = (@all else []).filter(it => not it.is_built)
  live dry_count = @rack.count(it => drying.is_dry(it.weighings, tolerance))

  if not @rack.is_empty() {
    <p class="preview" role="status">
      "At {wording.grams(tolerance)}, {@dry_count} of the {@rack.size} on the rack would be dry."
    </p>
  }
}

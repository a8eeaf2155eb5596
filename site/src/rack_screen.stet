// Every bundle in the workshop, in a table to search, filter and sort.
import fields
import locale
import time { Date }
import extra/data_table { DataTable }
import ../../share/drying { Grams }
import ../../src/bundles { Bundle }
import ./bundle_forms { NewBundleButton }
import ./bundle_parts { BundleLink, StageBadge }
import ./charts { Sparkline }
import ./layout { Shell }
import ./wording

// What the table searches and sorts by.
data RackRow {
  number: Int,
  name: Text,
  owner: Text,
  part: Text,
  wood: Text,
  stage: Text,
  weight: Grams?,
  weighed: Date?,
  chair: Text,
}

RackRow is fields.Fields

fn RackRow.new(bundle: Bundle) -> RackRow {
  RackRow {
    number: bundle.number,
    name: "No. {bundle.number.zero_pad(6)} {bundle.details.label}",  // so that 9 sorts before 10
    owner: bundle.owner,
    part: bundle.details.part.title,
    wood: bundle.details.wood,
    stage: wording.stage(bundle),
    weight: bundle.weighings.last()?.grams,
    weighed: bundle.weighings.last()?.day,
    chair: bundle.chair?.name else "",
  }
}

view RackScreen() at "/bundles" in Shell {
  live rack = await Server.bundles.list()

  <title>"Drying rack"</title>
  <header>
    <hgroup>
      <h1>"Drying rack"</h1><p>"Every bundle in the workshop, by the number on its tag."</p>
    </hgroup>
    <NewBundleButton/>
  </header>
  <RackTable rack={@rack}/>
}

view RackTable(rack: List<Bundle>) {
  live columns = [
    data_table.column("name", "Bundle", cell_class: "wrap"),
    data_table.column("stage", "Stage", filter: true, cell_class: "card-top"),
    data_table.column("owner", "Owner", filter: true),
    data_table.column("part", "Part", filter: true, cell_class: "wide-only"),
    data_table.column("wood", "Wood", cell_class: "wide-only"),
    data_table.column("weight", "Weight"),
    data_table.column("weighed", "Last weighed"),
    data_table.column("chair", "Chair", cell_class: "wrap"),
    data_table.column("curve", "Curve", cell_class: "wide-only", has_data: false),
  ]
  live rows = rack.map(bundle => RackRow(bundle))
  live table = data_table.table(@rows, row => "{row.number}", @columns, default_sort: "-name")

  <DataTable table={@table} label="Bundles" empty="The rack is empty. Label your first bundle.">
    view cell(row, field) {
      bundle = rack.first_where(it => it.number == row.number) else return
      match field {
        "name" => <BundleLink bundle={bundle} class="row-link"/>
        "stage" => <StageBadge bundle={bundle}/>
        "weight" => "{row.weight.map(wording.grams) else ""}"
        "weighed" => "{row.weighed.map(day => locale.date(day)) else ""}"
        "curve" => <Sparkline bundle={bundle}/>
        else => "{@table.cell_text(row, field)}"
      }
    }
  </DataTable>
}

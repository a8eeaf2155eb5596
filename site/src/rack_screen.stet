// Every bundle in the workshop, in a table to search, filter and sort.
import fields
import extra/data_table { DataTable }
import ../../src/bundles { Bundle }
import ./bundle_forms { NewBundleButton }
import ./layout { Shell }

data RackRow { number: Int, label: Text, owner: Text, part: Text, wood: Text }

RackRow is fields.Fields

fn RackRow.new(bundle: Bundle) -> RackRow {
  RackRow {
    number: bundle.number,
    label: bundle.details.label,
    owner: bundle.owner,
    part: bundle.details.part.title,
    wood: bundle.details.wood,
  }
}

view RackScreen() at "/" in Shell {
  live rack = await Server.bundles.list()
  live columns = [
    data_table.column("number", "Bundle", also_shows: ["label"]),
    data_table.column("owner", "Owner", filter: true),
    data_table.column("part", "Part", filter: true),
    data_table.column("wood", "Wood"),
  ]
  live rows = @rack.map(bundle => RackRow(bundle))
  live table = data_table.table(@rows, row => "{row.number}", @columns, default_sort: "-number")

  <title>"Drying rack"</title>
  <header>
    <h1>"Drying rack"</h1>
    <NewBundleButton/>
  </header>
  <DataTable table={@table} label="Bundles" empty="The rack is empty. Label your first bundle.">
    view cell(row, field) {
      match field {
        "number" => <span class="bundle-name">"No. {row.number} {row.label}"</span>
        else => "{@table.cell_text(row, field)}"
      }
    }
  </DataTable>
}

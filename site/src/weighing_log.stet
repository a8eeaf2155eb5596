// A bundle's weighings and their marks, newest first, with a way to correct or erase each.
import calls
import editing { Draft }
import fields
import icons { Icon }
import locale
import time { Date }
import extra/data_table
import widgets/dialog
import ../../share/drying { Weighing, Weight }
import ../../src/bundles { Bundle }
import ../../src/logbook { LogDay, Mark }
import ../../src/weighings
import ./layout { Field }
import ./weighing_form { confirm_if_surprising }
import ./wording

data LogRow {
  day: Date,
  weight: Text = "",
  change: Text = "",
  marks: Text,
  is_erased: Bool = false,
}

LogRow is fields.Fields

fn log_rows(log: [LogDay]) -> List<LogRow> {
  var rows = List<LogRow>(), previous: Weight? = none
  for entry in log {
    (day, marks) = (entry.day, entry.marks.map(mark_text).join(" · "))
    if entry.grams is some(grams) {
      change = previous.map(before => wording.change(grams - before)) else "first"
      rows.push(LogRow { day, weight: wording.grams(grams), change, marks })
      previous = grams
    } else {
      rows.push(LogRow { day, marks, is_erased: true })
    }
  }

  rows
}

fn mark_text(mark: Mark) -> Text {
  match mark {
    :entered_late(day) => "Entered late, on {locale.date(day)}"
    :first_entered_as(grams) => "First entered as {wording.grams(grams)}"
    :erased(grams) => "Erased, first weight {wording.grams(grams)}"
  }
}

pub view WeighingLog(bundle: Bundle, log: List<LogDay>) {
  live rows = log_rows(log)
  live columns = [
    data_table.column("day", "Day"),
    data_table.column("weight", "Weight", sortable: false, numeric: true),
    data_table.column("change", "Change", sortable: false, numeric: true),
    data_table.column("marks", "Marks", sortable: false, cell_class: "marks"),
    data_table.actions_column("Correct"),
  ]
  live table = data_table.table(@rows, row => "{row.day}", @columns, default_sort: "-day")
  var open_day: Date? = none

  <data_table.Table
    table={@table}
    label="Weighings"
    empty={if bundle.is_built { "It was never weighed." } else { "It hasn't been weighed yet." }}
    cards={false}
    class="weighing-log"
  >
    view cell(row, field) {
      if field == "day" {
        "{locale.date(row.day)}"
      } else if field != "actions" {
        "{@table.cell_text(row, field)}"
      } else if bundle.may_change and not row.is_erased {
        <button
          class="ghost icon small"
          aria-label="Correct {locale.date(row.day)}"
          on.click={@open_day = row.day}
        >
          <Icon name={icons.pencil}/>
        </button>
      }
    }
  </data_table.Table>
  if @table.page_count > 1 { <data_table.Footer table={@table}/> }
  if bundle.weighings.first_where(it => it.day == @open_day) is some(weighing) {
    <CorrectionDialog bundle={bundle} weighing={weighing} on.close={@open_day = none}/>
  }
}

view CorrectionDialog(bundle: Bundle, weighing: Weighing, on.close) {
  live decision = calls.deciding_on(weighing)
  var draft = Draft.of(weighing.grams)

  <dialog.Dialog aria-label="Correct a weighing" on.close={on.close()}>
    <form
      edits={edit @draft}
      key="{weighing.day}"
      on.submit={
        if @draft.value() is some(grams) {
          if not await confirm_if_surprising(bundle, weighing.day, grams) { return }
        }
        await Server.weighings.correct(bundle.number, weighing.day, form)
        on.close()
      }
    >
      <h2>{locale.date(weighing.day, :full)}</h2>
      <Field label="Weight in grams" value={edit @draft} inputmode="decimal" required autofocus/>
      <footer>
        <button
          type="button"
          class="ghost danger"
          on.click={
            await Server.weighings.erase(bundle.number, @decision.seen)
            await on.close()
          }
        >
          "Erase it"
        </button>
        <button type="button" on.click={on.close()}>"Cancel"</button>
        <button class="primary">"Correct it"</button>
      </footer>
    </form>
  </dialog.Dialog>
}

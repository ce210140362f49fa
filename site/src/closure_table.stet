// Every closure, past and to come.
import fields
import time
import extra/data_table
import ../../share/closure { Phase }
import ../../share/days
import ../../share/travel
import ../../src/closures { Schedule }
import ./closure_screens { PhaseBadge }

data Row { id: Text, section: Text, first: time.Date, dates: Text, beyond: Text, phase: Phase }

Row is fields.Fields

fn rows_of(schedule: Schedule) -> List<Row> {
  schedule.closures.map(closure => {
    beyond = travel.cut_off(schedule.streets, [copy closure.section_id])
      .filter(id => id != closure.section_id)
    Row {
      id: closure.id,
      section: schedule.streets.name_of(closure.section_id),
      first: days.date(closure.days.first),
      dates: closure.days.text(),
      beyond: if beyond.is_empty() { "None" } else { schedule.streets.names(beyond).join(", ") },
      phase: closure.phase(schedule.today),
    }
  })
}

pub view ClosureTable(schedule: Schedule, may_manage: Bool) {
  live rows = rows_of(schedule)
  live columns = [
    data_table.column("section", "Section"),
    data_table.column("first", "Days"),
    data_table.column("beyond", "Sections beyond it", sortable: false, cell_class: "wrap"),
    data_table.column("phase", "Status", cell_class: "card-top"),
  ]
  live table =
    data_table.table(@rows, row => row.id, @columns, default_sort: "first", is_paged: false)

  <data_table.Table table={@table} label="Closures" empty="No closure has been requested yet.">
    view cell(row, field) {
      match field {
        "section" if may_manage => <a class="row-link" href="/closures/{row.id}">{row.section}</a>
        "first" => "{row.dates}"
        "phase" => <PhaseBadge phase={row.phase}/>
        else => "{@table.cell_text(row, field)}"
      }
    }
  </data_table.Table>
}

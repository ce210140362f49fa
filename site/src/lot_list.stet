// The lots outside the gate, which the board can edit.
import calls
import fields
import icons { Icon }
import time
import extra/data_table
import widgets/dialog
import widgets/menus
import ../../share/days
import ../../share/lot { LotDetails }
import ../../share/streets { Streets }
import ../../src/lots
import ./editing_place { Editing }
import ./lot_dialog { LotDialog }

data Row {
  id: Text,
  name: Text,
  spaces: Int,
  first: time.Date,
  dates: Text,
  beside: Text,
  shuttle: Text,
}

Row is fields.Fields

pub view LotList(streets: Streets, may_edit: Bool) {
  var editing: Editing? = none

  <section class="stack">
    <div class="row">
      <h2>"Lots outside the gate"</h2>
      if may_edit {
        <button class="end" on.click={@editing = :new}>"Add a lot"</button>
      }
    </div>
    if streets.lots.is_empty() {
      <p class="muted">"No lot has been borrowed."</p>
    } else {
      <LotTable streets={streets} may_edit={may_edit} on.edit={@editing = :saved(value)}/>
    }
  </section>
  if @editing is some(editing) {
    <LotDialog streets={streets} id={editing.id()} on.close={@editing = none}/>
  }
}

// A lot may be lent for years, so its days have theirs.
fn rows_of(streets: Streets) -> List<Row> {
  streets.lots.map((id, lot) => Row {
    id,
    name: lot.name,
    spaces: lot.spaces,
    first: days.date(lot.lent.first),
    dates: "{days.with_year(lot.lent.first)} to {days.with_year(lot.lent.last)}",
    beside: if lot.beside is some(near) { streets.name_of(near) } else { "No section" },
    shuttle: if lot.has_shuttle { "Yes" } else { "No" },
  })
}

view LotTable(streets: Streets, may_edit: Bool, on.edit: Text) {
  live rows = rows_of(streets)
  live columns = [
    data_table.column("name", "Lot", cell_class: "wrap"),
    data_table.column("first", "Lent"),
    data_table.column("beside", "Beside"),
    data_table.column("shuttle", "Shuttle"),
    data_table.column("spaces", "Spaces"),
    data_table.actions_column("Change"),
  ]
  live table =
    data_table.table(@rows, row => row.id, @columns, default_sort: "name", is_paged: false)

  <data_table.Table table={@table} label="Lots" class="lots">
    view cell(row, field) {
      match field {
        "first" => "{row.dates}"
        "actions" => if may_edit and streets.lots.get(row.id) is some(lot) {
          <LotMenu id={row.id} details={lot.details()} on.edit={on.edit(row.id)}/>
        }
        else => "{@table.cell_text(row, field)}"
      }
    }
  </data_table.Table>
}

view LotMenu(id: Text, details: LotDetails, on.edit) {
  live decision = calls.deciding_on(details)

  action remove() {
    skip if running

    if await dialog.confirm(
      "Remove {details.name}?",
      detail: "A closure that needs its spaces goes on hold.",
      accept: "Remove",
      is_destructive: true,
    ) {
      await Server.lots.remove(id, @decision.seen)
    }
  }

  <menus.Menu class="ghost icon" aria-label="Change {details.name}">
    view label() { <Icon name={icons.ellipsis}/> }
    <menus.MenuItem on.click={on.edit()}>"Edit"</menus.MenuItem>
    <menus.MenuItem on.click={remove()}>"Remove it"</menus.MenuItem>
  </menus.Menu>
}

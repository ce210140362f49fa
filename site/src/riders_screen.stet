// The households that have a ride on one day, for the board to print for the shuttle's driver.
import fields
import icons { Icon }
import time
import extra/data_table
import ../../share/days
import ../../share/streets { Streets }
import ../../src/roster { Rider }
import ../../src/sections
import ./layout { DayField, Shell }

view RidersScreen(edit day: time.Date? = none) at "/riders" in Shell {
  live riders = await Server.roster.riders(@day?.day_number())
  live streets = await Server.sections.list()

  <title>"Riders"</title>
  <main class="flow">
    <header>
      <hgroup>
        <h1>"Riders on {days.text(@riders.day)}"</h1>
        <p>
          "A car can be in its space from 6 pm the evening before, until 7 am the morning after."
        </p>
      </hgroup>
      <button class="no-print" on.click={Window.print()}>
        <Icon name={icons.printer}/>"Print"
      </button>
    </header>
    <DayField day={@riders.day} on.choose={@day = value}/>
    if @riders.has_passed {
      <p class="empty">"That day has passed, and its rides aren't kept."</p>
    } else {
      <RiderTable riders={@riders.households} streets={@streets}/>
    }
  </main>
}

data Row { id: Text, address: Text, spaces: Text }

Row is fields.Fields

view RiderTable(riders: List<Rider>, streets: Streets) {
  live rows = riders.map(rider => Row {
    id: rider.id,
    address: rider.address,
    spaces: rider.spaces.map(it => "{streets.name_of(it.place_id)}, space {it.number}").join("; "),
  })

  live columns = [
    data_table.column("address", "Address", cell_class: "wrap"),
    data_table.column("spaces", "Lots and spaces", cell_class: "wrap"),
  ]
  live table =
    data_table.table(@rows, row => row.id, @columns, default_sort: "address", is_paged: false)

  <data_table.Table table={@table} label="Riders" empty="Nobody has a ride that day.">
    // The table's own body only draws the rows in view, and a printout needs them all.
    view body() {
      for index, position in @table.positions key position {
        row = @table.row_at(position) else continue
        <data_table.TableRow table={@table} index={index} row={row}/>
      }
    }
  </data_table.Table>
}

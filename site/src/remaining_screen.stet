// What's left to close, and how many cars stand in the way of each section on one day.
import fields
import time
import extra/data_table
import ../../share/days
import ../../src/account
import ../../src/remaining { SectionLeft }
import ./layout { DayField, Shell }

view RemainingScreen(edit day: time.Date? = none) at "/whats-left" in Shell {
  live left = await Server.remaining.list(@day?.day_number())
  live me = await Server.account.me()

  <title>"What's left"</title>
  <main class="flow">
    <hgroup>
      <h1>"What's left"</h1>
      <p>
        "Each section with no confirmed closure, and the cars that would lack a space if it alone were closed on {days.text(@left.day)}."
      </p>
    </hgroup>
    <DayField day={@left.day} on.choose={@day = value}/>
    <RemainingTable sections={@left.sections} may_ask={@me.may.has(:oversee)}/>
  </main>
}

data Row { id: Text, name: Text, cars: Int, with_rides: Int, to_ask: Text }

Row is fields.Fields

view RemainingTable(sections: List<SectionLeft>, may_ask: Bool) {
  live rows = sections.map(section => Row {
    id: section.id,
    name: section.name,
    cars: section.cars,
    with_rides: section.with_rides,
    to_ask: if section.to_ask.is_empty() { "Nobody" } else { section.to_ask.join("; ") },
  })

  live columns = [
    data_table.column("name", "Section"),
    data_table.column("cars", "Cars with no space"),
    data_table.column("with_rides", "If everyone took rides"),
    data_table.column("to_ask", "Whom to ask", sortable: false, cell_class: "wrap"),
  ].filter(column => may_ask or column.field != "to_ask")
  live table = data_table.table(@rows, row => row.id, @columns, default_sort: "name")

  <data_table.Table table={@table} label="What's left" empty="No section is left."/>
  <data_table.Footer table={@table}/>
}

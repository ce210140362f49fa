// Each space that has been promised, so that the board can tell whose car should be in it.
import fields
import time
import extra/data_table { DataTable }
import ../../share/days
import ../../share/streets { Streets }
import ../../src/roster { Entry }

data Row {
  id: Text,
  place: Text,  // The name of a section or a lot.
  number: Int,
  first: time.Date,
  dates: Text,
  car: Text,
  address: Text,
  is_ride: Bool,
}

Row is fields.Fields

fn rows_of(entry: Entry, streets: Streets) -> List<Row> {
  entry.cars.flat_map(car => car.stays.map(stay => Row {
    id: "{entry.id} {car.id} {stay.days.first}",
    place: streets.name_of(stay.space.place_id),
    number: stay.space.number,
    first: days.date(stay.days.first),
    dates: stay.days.text(),
    car: car.name,
    address: entry.household.address,
    is_ride: stay.is_ride,
  }))
}

pub view ParkingTable(entries: List<Entry>, streets: Streets) {
  live rows = entries.flat_map(entry => rows_of(entry, streets))
  live columns = [
    data_table.column("car", "Car"),
    data_table.column("address", "From"),
    data_table.column("first", "Days"),
    data_table.column("place", "Parks on", filter: true),
    data_table.column("number", "Space"),
  ]
  live table = data_table.table(@rows, row => row.id, @columns, default_sort: "first,place,number")

  <DataTable table={@table} label="Who parks where" empty="No car has to move." class="parking">
    view cell(row, field) {
      if field == "first" { "{row.dates}" } else { "{@table.cell_text(row, field)}" }
      if field == "place" and row.is_ride { " " <span class="badge">"Ride"</span> }
    }
  </DataTable>
}

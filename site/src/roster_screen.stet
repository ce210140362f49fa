// The board's list of households, which says whose door to knock on.
import calls
import fields
import icons { Icon }
import extra/data_table { DataTable }
import widgets/dialog
import ../../share/streets { Streets }
import ../../src/households
import ../../src/people { Person }
import ../../src/roster { Entry }
import ../../src/sections
import ./layout { Shell }
import ./parking_table { ParkingTable }

view RosterScreen() at "/households" in Shell {
  live entries = await Server.roster.list()
  live streets = await Server.sections.list()
  live everyone = await Server.people.list()
  live missing = unregistered(@everyone, @entries)
  live car_count = @entries.sum(entry => entry.cars.size)

  <title>"Households"</title>
  <main class="flow">
    <header>
      <hgroup>
        <h1>"Households"</h1>
        <p>
          "{@entries.size.with_noun("household", "households")}, with {@car_count.with_noun("car", "cars")}"
        </p>
      </hgroup>
      <a class="button" href="/riders">"Riders"</a>
    </header>
    if not @missing.is_empty() {
      <p class="alert warning">
        "No parking is planned for residents who haven't registered: {@missing.join(", ")}."
      </p>
    }
    <HouseholdTable entries={@entries} streets={@streets}/>
    <h2>"Who parks where"</h2>
    <ParkingTable entries={@entries} streets={@streets}/>
  </main>
}

fn unregistered(everyone: [Person], entries: [Entry]) -> List<Text> {
  residents = everyone.filter(person => person.role is :resident and not person.is_disabled)
  residents
    .filter(person => not entries.any(entry => entry.id == person.id))
    .map(person => person.name)
}

data Row {
  id: Text,
  address: Text,
  name: Text,
  section: Text,
  cars: Int,
  walk_limit: Int,
  rides: Text,
  moves: Text,
}

Row is fields.Fields

const not_seen = "Not seen yet"

fn row_of(entry: Entry, streets: Streets) -> Row {
  has_moves = entry.cars.any(car => not car.stays.is_empty())
  Row {
    id: entry.id,
    address: entry.household.address,
    name: entry.name,
    section: streets.name_of(entry.household.section_id),
    cars: entry.cars.size,
    walk_limit: entry.household.walk_limit,
    rides: if entry.household.takes_rides { "Agreed" } else { "No" },
    moves: if entry.has_news { not_seen } else if has_moves { "Seen" } else { "None" },
  }
}

view HouseholdTable(entries: List<Entry>, streets: Streets) {
  live rows = entries.map(entry => row_of(entry, streets))
  live columns = [
    data_table.column("address", "Address"),
    data_table.column("name", "Resident"),
    data_table.column("section", "Section", filter: true),
    data_table.column("cars", "Cars"),
    data_table.column("walk_limit", "Can walk"),
    data_table.column("rides", "Rides", filter: true),
    data_table.column("moves", "Moves", filter: true),
    data_table.actions_column("Remove"),
  ]
  live table = data_table.table(@rows, row => row.id, @columns, default_sort: "section,address")

  <DataTable table={@table} label="Households" empty="Nobody has registered yet.">
    view cell(row, field) {
      match field {
        "moves" if row.moves == not_seen => <span class="badge warning">{row.moves}</span>
        "actions" => if entries.first_where(entry => entry.id == row.id) is some(entry) {
          <RemoveButton entry={entry}/>
        }
        else => "{@table.cell_text(row, field)}"
      }
    }
  </DataTable>
}

view RemoveButton(entry: Entry) {
  live decision = calls.deciding_on(entry.household)

  <button
    class="ghost icon"
    aria-label="Remove {entry.household.address}"
    on.click={
      if await dialog.confirm(
        "Remove {entry.household.address}?",
        detail: "Do this only if they've moved away. No parking will be planned for their cars.",
        accept: "Remove",
        is_destructive: true,
      ) {
        await Server.households.remove(entry.id, @decision.seen)
      }
    }
  >
    <Icon name={icons.trash}/>
  </button>
}

// The neighborhood's streets and lots, which the board can edit.
import calls
import fields
import icons { Icon }
import extra/data_table
import widgets/dialog
import widgets/menus
import ../../share/streets { SectionDetails, Streets }
import ../../src/account
import ../../src/closures
import ../../src/sections
import ./editing_place { Editing }
import ./layout { Shell }
import ./lot_list { LotList }
import ./reminders { HeldClosures }
import ./section_dialog { SectionDialog }
import ./street_map { StreetMap }

data Row { id: Text, name: Text, spare_spaces: Int, joins: Text }

Row is fields.Fields

view StreetsScreen() at "/streets" in Shell {
  live schedule = await Server.closures.schedule()
  live listed = @schedule.streets
  live me = await Server.account.me()
  live may_edit = @me.may.has(:oversee)
  var editing: Editing? = none

  <title>"Streets"</title>
  <main class="flow">
    <header>
      <hgroup><h1>"Streets"</h1><p>{summary(@listed)}</p></hgroup>
      if @may_edit {
        <a class="button" href="/settings">"Settings"</a>
        <button class="primary" on.click={@editing = :new}>"Add a section"</button>
      }
    </header>

    // An edit here can put a closure on hold, which the board should see at once.
    if @may_edit { <HeldClosures schedule={@schedule}/> }
    if not @listed.sections.is_empty() {
      <StreetMap
        streets={@listed}
        is_clickable={@may_edit}
        on.pick={if @may_edit { @editing = :saved(value) }}
      />
      <SectionTable streets={@listed} may_edit={@may_edit} on.edit={@editing = :saved(value)}/>
    } else if @may_edit {
      <p class="empty">
        "Start with the section at the entrance, and then add those that join it."
      </p>
    } else {
      <p class="empty">"The board hasn't listed the streets yet."</p>
    }
    <LotList streets={@listed} may_edit={@may_edit}/>
  </main>
  if @editing is some(editing) {
    <SectionDialog streets={@listed} id={editing.id()} on.close={@editing = none}/>
  }
}

fn summary(streets: Streets) -> Text {
  spaces = streets.sections.values().sum(section => section.spare_spaces)
  "{streets.sections.size.with_noun("section", "sections")}, with {spaces.with_noun("spare space", "spare spaces")}"
}

fn rows_of(streets: Streets) -> List<Row> {
  streets.sections.map((id, section) => Row {
    id,
    name: section.name,
    spare_spaces: section.spare_spaces,
    joins: streets.names(section.joins).join(", "),
  })
}

view SectionTable(streets: Streets, may_edit: Bool, on.edit: Text) {
  live rows = rows_of(streets)
  live columns = [
    data_table.column("name", "Section"),
    data_table.column("joins", "Joins", sortable: false, cell_class: "wrap"),
    data_table.column("spare_spaces", "Spare spaces"),
    data_table.actions_column("Change"),
  ]
  live table = data_table.table(@rows, row => row.id, @columns, is_paged: false)

  <data_table.Table table={@table} label="Sections">
    view cell(row, field) {
      match field {
        "name" => <span class="row">
          {row.name}
          if row.id == streets.entrance { <span class="badge success">"Entrance"</span> }
        </span>
        "actions" => if may_edit and streets.sections.get(row.id) is some(section) {
          <SectionMenu
            id={row.id}
            details={section.details()}
            is_entrance={row.id == streets.entrance}
            on.edit={on.edit(row.id)}
          />
        }
        else => "{@table.cell_text(row, field)}"
      }
    }
  </data_table.Table>
}

view SectionMenu(id: Text, details: SectionDetails, is_entrance: Bool, on.edit) {
  live decision = calls.deciding_on(details)

  action remove() {
    skip if running

    if await dialog.confirm("Remove {details.name}?", accept: "Remove", is_destructive: true) {
      await Server.sections.remove(id, @decision.seen)
    }
  }

  <menus.Menu class="ghost icon" aria-label="Change {details.name}">
    view label() { <Icon name={icons.ellipsis}/> }
    <menus.MenuItem on.click={on.edit()}>"Edit"</menus.MenuItem>
    if not is_entrance {
      <menus.MenuItem on.click={await Server.sections.make_entrance(id)}>
        "Make it the entrance"
      </menus.MenuItem>
    }
    <menus.MenuItem on.click={remove()}>"Remove it"</menus.MenuItem>
  </menus.Menu>
}

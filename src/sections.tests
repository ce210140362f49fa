import calls { Edit, Seen }
import test_tabs { css, role }
import server/scenarios { TestClient }
import ./account { signed_in }
import ./main { play }
import ./people { invited }

// Lists a section that joins those with the given names, and returns its id.
pub fn add_section(board: TestClient, name: Str, spare_spaces: Int, joins: [Text]) -> Text {
  ids = joins.map(other => section_id(board, other))
  board.send(Server.sections.add(SectionDetails { name, spare_spaces, joins: ids }))
}

pub fn section_id(viewer: TestClient, name: Str) -> Text {
  streets = viewer.send(Server.sections.list())
  copy (streets.sections.keys().first_where(id => streets.name_of(id) == name)
    else panic("unlisted"))
}

pub fn saved_details(viewer: TestClient, name: Str) -> SectionDetails {
  streets = viewer.send(Server.sections.list())
  streets.sections.get(section_id(viewer, name))?.details() else panic("unlisted")
}

pub fn change_section(board: TestClient, name: Str, change: fn(edit SectionDetails)) {
  saved = saved_details(board, name)
  var changed = copy saved
  change(edit changed)
  _ = board.send(Server.sections.update(section_id(board, name), Edit.of(saved, changed)))
}

pub fn remove_section(board: TestClient, name: Str) {
  board.send(Server.sections.remove(section_id(board, name), Seen.of(saved_details(board, name))))
}

// Most scenes use these streets, in which Elm and Ash are two ways to Oak. The numbers are each
// section's spare spaces. It returns the board's client.
//
//              ┌─ Elm 2 ─┐
//     Gate 1 ──┤         ├── Oak 1 ── Fir 0
//              └─ Ash 1 ─┘
pub fn list_streets() -> TestClient {
  board = signed_in("admin")
  _ = add_section(board, "Gate", 1, [])
  _ = add_section(board, "Elm", 2, ["Gate"])
  _ = add_section(board, "Ash", 1, ["Gate"])
  _ = add_section(board, "Oak", 1, ["Elm", "Ash"])
  _ = add_section(board, "Fir", 0, ["Oak"])
  board
}

pub const section_names: List<Text> = ["Gate", "Elm", "Ash", "Oak", "Fir"]

fn joined_names(board: TestClient, name: Str) -> List<Text> {
  streets = board.send(Server.sections.list())
  saved_details(board, name).joins.map(id => streets.name_of(id))
}

test "a join is added and removed at both of its ends" with scenarios {
  play(() => {
    board = list_streets()
    expect joined_names(board, "Oak") == ["Elm", "Ash", "Fir"]
    gate = section_id(board, "Gate")
    change_section(board, "Ash", ash => { ash.joins = [copy gate, copy gate] })
    expect joined_names(board, "Oak") == ["Elm", "Fir"] and joined_names(board, "Ash") == ["Gate"]
    remove_section(board, "Ash")
    expect joined_names(board, "Gate") == ["Elm"]
  })
}

test "no change leaves a section with no way to the entrance" with scenarios {
  play(() => {
    board = list_streets()
    expect add_section(board, "Isle", 0, []) fails e
      and e.message == "That would leave Isle with no way to the entrance."
    expect remove_section(board, "Oak") fails e and e.message.contains("leave Fir with no way")
    expect change_section(board, "Fir", fir => fir.joins.clear()) fails e and e.kind is :invalid
    expect remove_section(board, "Gate") fails e and e.message.contains("the entrance first")

    board.send(Server.sections.make_entrance(section_id(board, "Fir")))
    remove_section(board, "Gate")
  })
}

test "a section can't take another's name, or join itself or a missing section" with scenarios {
  play(() => {
    board = list_streets()
    expect add_section(board, " elm", 0, ["Gate"]) fails e
      and e.message == "There's already a section called Elm."
    for id in [section_id(board, "Fir"), "missing"] {
      expect change_section(board, "Fir", fir => fir.joins.push(id)) fails e and e.kind is :invalid
    }
  })
}

test "an edit from a screen that's out of date doesn't undo a new join" with scenarios {
  play(() => {
    board = list_streets()
    (id, seen) = (section_id(board, "Fir"), saved_details(board, "Fir"))
    _ = add_section(board, "Yew", 0, ["Fir", "Gate"])
    stale = Edit.of(seen, SectionDetails { ..seen, spare_spaces: 3 })
    expect board.send(Server.sections.update(id, stale)) fails _
    expect board.send(Server.sections.remove(id, Seen.of(seen))) fails _
    expect joined_names(board, "Fir") == ["Oak", "Yew"]
  })
}

test "only the board can change the streets" with scenarios {
  play(() => {
    _ = list_streets()
    (ann, _) = invited("ann", each(:resident, :contractor))
    expect add_section(ann, "Yew", 0, ["Fir"]) fails e and e.kind is :forbidden
    expect change_section(ann, "Fir", fir => { fir.spare_spaces = 9 }) fails e
      and e.kind is :forbidden
    expect remove_section(ann, "Fir") fails e and e.kind is :forbidden
    expect ann.send(Server.sections.make_entrance(section_id(ann, "Fir"))) fails e
      and e.kind is :forbidden
  })
}

test "a new neighborhood has no streets" with scenarios, test_tabs {
  play(() => {
    expect invited("ann").0
      .open_tab("/streets")
      .is_visible("The board hasn't listed the streets yet.")
  })
}

test "the map shows each section with its spare spaces" with scenarios, test_tabs {
  play(() => {
    tab = list_streets().open_tab("/streets")
    expect tab.texts(css(".road .name")) == ["Gate", "Elm", "Ash", "Oak", "Fir"]
    expect tab.texts(css(".road .count")) == ["1", "2", "1", "1"]
    expect (tab.attribute(css(".joins"), "d") else "").bytes.count(byte => byte == 'M') == 5
  })
}

test "the board adds two sections, edits one, moves the entrance and removes the other"
    with scenarios, test_tabs {
  play(() => {
    tab = signed_in("admin").open_tab("/streets")
    tab.click("Add a section")
    tab.type("Name", "Gate")
    tab.type("Spare parking spaces", "3")
    tab.click("Save")

    tab.click("Add a section")
    tab.type("Name", "Elm")
    tab.click("Save")
    expect tab.is_visible("That would leave Elm with no way to the entrance.")
    tab.type("Joins", "ga")
    tab.click(role(:option, "Gate"))
    tab.click("Save")
    expect tab.texts(css("tbody td")) == ["Gate Entrance", "Elm", "3", "", "Elm", "Gate", "0", ""]

    tab.click(css(".road .name", text: "Elm"))
    tab.type("Spare parking spaces", "4")
    tab.click("Save")
    expect tab.is_visible("2 sections, with 7 spare spaces")

    tab.click("Change Elm")
    tab.click("Make it the entrance")
    tab.click("Change Gate")
    tab.click("Remove it")
    tab.click("Remove")
    expect tab.texts(css("tbody td")) == ["Elm Entrance", "", "4", ""]
  })
}

test "a resident is offered no way to change the streets" with scenarios, test_tabs {
  play(() => {
    _ = list_streets()
    tab = invited("ann").0.open_tab("/streets")
    tab.click(css(".road .name", text: "Elm"))
    expect not (tab.is_visible("Add a section")
      or tab.is_visible("Change Elm")
      or tab.is_visible("Save"))
  })
}

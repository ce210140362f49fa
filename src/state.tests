// These tests break each rule in `State.rules` on purpose. The mutations never do, so nothing else
// would notice if a rule were weakened or removed. The same works for a rule that you add.

import time
import ../share/days { in_march, march }
import ../share/household { Car }
import ../share/parking { Space }

const board = Role.board.rank()
const contractor = Role.contractor.rank()

fn home_of(owner: Str, walk_limit: Int = 1) -> Private<Household> {
  cars: List<Car> = [Car { id: 1, name: "Van" }]
  Private(owner, Household { address: "1 Elm", section_id: "elm", walk_limit, cars })
}

// The gate leads to Elm, where Ann lives.
fn sample_state() -> State {
  var sample = State { entrance: "gate" }
  sample.sections.put("gate", Section { name: "Gate", spare_spaces: 2, joins: ["elm"] })
  sample.sections.put("elm", Section { name: "Elm", spare_spaces: 0, joins: ["gate"] })
  sample.households.put("ann", home_of("ann"))
  sample
}

// Returns whether the rules let `user_id` make this edit to the sample.
fn is_allowed(user_id: Str, role: Int = 0, make_edit: fn(edit State)) -> Bool {
  is_allowed_from(sample_state(), user_id, role, make_edit)
}

// It's March 1.
fn is_allowed_from(before: State, user_id: Str, role: Int, make_edit: fn(edit State)) -> Bool {
  var after = copy before
  var tx = saved_state.fake_tx(user_id, days.date(march(1)).start_of_day(), role)
  make_edit(edit after)
  saved_state.run_rules(before, after, edit tx)
  tx.broken_rule is none  // It's an Error, whose text() is the rule's message, or else its name.
}

test "only the board can set someone else's name" {
  expect is_allowed("ann", current => current.names.put("ann", "Ann"))
  expect not is_allowed("bo", current => current.names.put("ann", "Ann"))
  expect is_allowed("bo", board, current => current.names.put("ann", "Ann"))
}

test "only the board changes the streets" {
  elm = Section { name: "Elm", spare_spaces: 9, joins: ["gate"] }
  expect is_allowed("bo", board, current => current.sections.put("elm", elm))
  other = each(Role.resident, Role.contractor).rank()
  expect not is_allowed("bo", other, current => current.sections.put("elm", elm))
  expect not is_allowed("bo", other, current => { current.entrance = "elm" })
}

test "a join goes both ways, and every section leads to the entrance" {
  one_way = Section { name: "Elm", spare_spaces: 0 }
  expect not is_allowed("bo", board, current => current.sections.put(each("elm", "isle"), one_way))
  expect not is_allowed("bo", board, current => { current.entrance = "missing" })
}

test "residents change only their own household, and the board can only remove one" {
  expect is_allowed("ann", current => current.households.put("ann", home_of("ann", 2)))
  expect not is_allowed("ann", current => current.households.put("ann", home_of("bo")))
  expect not is_allowed("bo", each(0, board), current => {
    current.households.put("ann", home_of(each("ann", "bo"), 2))
  })

  expect not is_allowed("bo", current => current.households.remove("ann"))
  expect is_allowed("bo", board, current => current.households.remove("ann"))
}

test "every home and closure is on a listed section" {
  lost = Household { address: "1 Yew", section_id: "yew", walk_limit: 1, cars: [] }
  expect not is_allowed("bo", current => current.households.put("bo", Private("bo", lost)))
  closure = SavedClosure {
    section_id: "yew",
    days: in_march(5, 6),
    is_confirmed: true,
    requester_id: "bo",
  }

  expect not is_allowed("bo", board, current => current.closures.put("work", closure))
  expect not is_allowed("bo", board, current => {
    current.sections.remove("elm")
    _ = current.sections.update("gate", gate => gate.joins.clear())
  })
}

test "only the board changes the settings" {
  expect is_allowed("bo", board, current => { current.time_zone = "UTC" })
  expect not is_allowed("bo", current => { current.time_zone = "UTC" })
  expect not is_allowed("bo", current => { current.board_contact = "Call Bo" })
}

test "today goes by the neighborhood's time zone" {
  early = time.parse("2027-03-02T03:00:00Z") else never
  expect State {}.today(early) == march(2)
  expect State { time_zone: "America/Denver" }.today(early) == march(1)
}

// Closes Elm for those days of March, and parks Ann's van in that space at the gate.
fn close_elm(edit current: State, first: Int, last: Int, space: Int = 1) {
  dates = in_march(first, last)
  current.closures.put("work", SavedClosure {
    section_id: "elm",
    days: dates,
    is_confirmed: true,
    requester_id: "con",
  })

  stays: List<Stay> = [Stay { space: Space { section_id: "gate", number: space }, days: dates }]
  current.stays.put(("ann", 1), Private("ann", stays))
}

test "nobody is stranded" {
  expect is_allowed("con", contractor, current => close_elm(edit current, 5, 6))
  expect not is_allowed("con", contractor, current => close_elm(edit current, 5, 6, space: 3))
  expect not is_allowed("con", contractor, current => {
    close_elm(edit current, 5, 6)
    current.stays.remove(("ann", 1))
  })
}

test "a later change can't strand someone either" {
  var closed = sample_state()
  close_elm(edit closed, 5, 6, space: 2)
  expect not is_allowed_from(
    closed,
    "ann",
    0,
    current => current.households.put("ann", home_of("ann", 0)),
  )
  expect not is_allowed_from(closed, "ann", 0, current => current.stays.remove(("ann", 1)))
  expect not is_allowed_from(closed, "bo", board, current => { current.entrance = "elm" })
  expect not is_allowed_from(closed, "bo", board, current => {
    _ = current.sections.update("gate", gate => { gate.spare_spaces = 1 })
  })
}

test "only the contractor and the board change closures, and with a full day's notice" {
  expect is_allowed("bo", each(contractor, board), current => close_elm(edit current, 3, 6))
  expect not is_allowed("ann", Role.resident.rank(), current => close_elm(edit current, 3, 6))
  expect not is_allowed("bo", board, current => close_elm(edit current, 2, 6))
}

test "a resident's change can put a closure on hold, but not take it off or cancel it" {
  var closed = sample_state()
  close_elm(edit closed, 5, 6)
  var held = copy closed
  _ = held.closures.update("work", closure => { closure.is_confirmed = false })
  expect is_allowed_from(closed, "ann", Role.resident.rank(), current => { current = copy held })
  expect not is_allowed_from(held, "ann", Role.resident.rank(), current => {
    current = copy closed
  })

  expect not is_allowed_from(
    closed,
    "ann",
    Role.resident.rank(),
    current => current.closures.remove("work"),
  )
}

test "a closure that has begun is never canceled or put on hold" {
  var closed = sample_state()
  close_elm(edit closed, 0, 6)
  expect is_allowed_from(
    closed,
    "con",
    contractor,
    current => close_elm(edit current, 0, each(1, 9)),
  )
  expect not is_allowed_from(
    closed,
    "con",
    contractor,
    current => close_elm(edit current, each(-1, 4), 6),
  )
  expect not is_allowed_from(closed, "con", contractor, current => close_elm(edit current, 0, 0))
  expect not is_allowed_from(closed, "con", contractor, current => current.closures.remove("work"))
  expect not is_allowed_from(closed, "con", contractor, current => {
    _ = current.closures.update("work", closure => { closure.is_confirmed = false })
  })
}

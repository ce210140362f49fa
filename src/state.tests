// These tests break each rule in `State.rules` on purpose. The mutations never do, so nothing else
// would notice if a rule were weakened or removed. The same works for a rule that you add.
// Each refusal names its rule, so that no rule can pass because another one caught the change.

import time
import ../share/days { in_march, march }
import ../share/household { Car }
import ../share/parking { Space }

const board = Role.board.rank()
const contractor = Role.contractor.rank()
const resident = Role.resident.rank()

fn home_of(owner: Str, walk_limit: Int = 1) -> Private<Household> {
  cars: List<Car> = [Car { id: 1, name: "Van" }]
  Private(owner, Household { address: "1 Elm", section_id: "elm", walk_limit, cars })
}

// The gate leads to Elm, where Ann lives.
fn sample_state() -> State {
  var sample = State { entrance: "gate" }
  sample.sections.put("gate", Section { name: "Gate", spare_spaces: 2, joins: ["elm"] })
  sample.sections.put("elm", Section { name: "Elm", spare_spaces: 0, joins: ["gate"] })
  sample.households.put("ann", home_of("ann"))
  sample
}

// Returns "allowed" if `user_id` may make this edit, and otherwise the first rule that it breaks.
// It's that hour on March 1.
fn verdict(
  before: State,
  user_id: Str,
  role: Int,
  make_edit: fn(edit State),
  hour: Int = 0,
) -> Text {
  var after = copy before
  var tx = saved_state.fake_tx(user_id, days.date(march(1)).start_of_day() + 1h * hour, role)
  make_edit(edit after)
  saved_state.run_rules(before, after, edit tx)
  tx.broken_rule?.text() else "allowed"
}

test "only the board can set someone else's name" {
  sample = sample_state()
  expect verdict(sample, "ann", resident, db => db.names.put("ann", "Ann")) == "allowed"
  expect verdict(sample, "bo", board, db => db.names.put("ann", "Ann")) == "allowed"
  expect verdict(sample, "bo", resident, db => db.names.put("ann", "Ann"))
    == "only the board can set someone else's name"
}

test "only the board changes the streets" {
  (sample, rule) = (sample_state(), "only the board changes the streets")
  elm = Section { name: "Elm", spare_spaces: 9, joins: ["gate"] }
  expect verdict(sample, "bo", board, db => db.sections.put("elm", elm)) == "allowed"
  other = each(resident, contractor)
  expect verdict(sample, "bo", other, db => db.sections.put("elm", elm)) == rule
  expect verdict(sample, "bo", other, db => { db.entrance = "elm" }) == rule
  expect verdict(sample, "bo", board, db => db.lots.put("church", church())) == "allowed"
  expect verdict(sample, "bo", other, db => db.lots.put("church", church())) == rule
}

fn church(beside: Text? = none) -> Lot {
  Lot { name: "Church", spaces: 1, lent: in_march(5, 6), beside, has_shuttle: true }
}

test "a lot is no section, and is only beside a listed one" {
  (sample, rule) = (sample_state(), "a lot is no section, and is only beside a listed one")
  expect verdict(sample, "bo", board, db => db.lots.put("church", church("elm"))) == "allowed"
  expect verdict(sample, "bo", board, db => db.lots.put("church", church("yew"))) == rule
  expect verdict(sample, "bo", board, db => db.lots.put("elm", church())) == rule
}

test "a join goes both ways, and every section leads to the entrance" {
  (sample, rule) = (sample_state(), "every section leads to the entrance")
  unjoined = Section { name: "Elm", spare_spaces: 0 }
  expect verdict(sample, "bo", board, db => db.sections.put("elm", unjoined))
    == "a join goes both ways"
  expect verdict(sample, "bo", board, db => db.sections.put("isle", unjoined)) == rule
  expect verdict(sample, "bo", board, db => { db.entrance = "missing" }) == rule
}

test "residents change only their own household, and the board can only remove one" {
  sample = sample_state()
  rule = "residents change only their own household, and the board can only remove one"
  expect verdict(sample, "ann", resident, db => db.households.put("ann", home_of("ann", 2)))
    == "allowed"
  expect verdict(sample, "ann", resident, db => db.households.put("ann", home_of("bo"))) == rule
  (role, changed) = (each(resident, board), home_of(each("ann", "bo"), 2))
  expect verdict(sample, "bo", role, db => db.households.put("ann", changed)) == rule
  expect verdict(sample, "bo", resident, db => db.households.remove("ann")) == rule
  expect verdict(sample, "bo", board, db => db.households.remove("ann")) == "allowed"
}

test "nobody can agree to rides for a household" {
  cars: List<Car> = [Car { id: 1, name: "Van" }]
  home = Household { address: "1 Elm", section_id: "elm", walk_limit: 1, cars, takes_rides: true }
  (sample, agreed) = (sample_state(), Private("ann", home))
  expect verdict(sample, "ann", resident, db => db.households.put("ann", agreed)) == "allowed"
  expect verdict(
    sample,
    "bo",
    each(resident, contractor, board),
    db => db.households.put("ann", agreed),
  ) == "residents change only their own household, and the board can only remove one"
}

test "every home and closure is on a listed section" {
  (sample, rule) = (sample_state(), "every home and closure is on a listed section")
  lost = Household { address: "1 Yew", section_id: "yew", walk_limit: 1, cars: [] }
  expect verdict(sample, "bo", resident, db => db.households.put("bo", Private("bo", lost))) == rule
  closure = SavedClosure {
    section_id: "yew",
    days: in_march(5, 6),
    is_confirmed: true,
    requester_id: "bo",
  }

  expect verdict(sample, "bo", board, db => db.closures.put("work", closure)) == rule
  expect rule == verdict(sample, "bo", board, db => {
    db.sections.remove("elm")
    _ = db.sections.update("gate", gate => gate.joins.clear())
  })
}

test "only the board changes the settings" {
  (sample, rule) = (sample_state(), "only the board changes the settings")
  expect verdict(sample, "bo", board, db => { db.time_zone = "UTC" }) == "allowed"
  expect verdict(sample, "bo", resident, db => { db.time_zone = "UTC" }) == rule
  expect verdict(sample, "bo", resident, db => { db.board_contact = "Call Bo" }) == rule
  expect verdict(sample, "bo", resident, db => { db.evening_reached = march(9) }) == rule
}

test "today goes by the neighborhood's time zone" {
  early = time.parse("2027-03-02T03:00:00Z") else never
  expect State {}.today(early) == march(2)
  expect State { time_zone: "America/Denver" }.today(early) == march(1)
}

test "the evening begins at 6 pm in the neighborhood's time zone" {
  six = time.parse("2027-03-02T01:00:00Z") else never
  denver = State { time_zone: "America/Denver" }
  expect denver.is_evening(six) and denver.is_evening(six + 6h - 1ms)
  expect not (denver.is_evening(six - 1ms)
    or denver.is_evening(six + 6h)
    or State {}.is_evening(six))
}

// Closes Elm for those days of March, and parks Ann's van in that space at the gate.
fn close_elm(edit db: State, first: Int, last: Int, space: Int = 1) {
  dates = in_march(first, last)
  db.closures.put("work", SavedClosure {
    section_id: "elm",
    days: dates,
    is_confirmed: true,
    requester_id: "con",
  })

  park_van(edit db, [Stay { space: Space { place_id: "gate", number: space }, days: dates }])
}

fn park_van(edit db: State, stays: List<Stay>) {
  db.stays.put(("ann", 1), Private("ann", stays))
  db.unseen.put("ann", march(31))
}

fn with_elm_closed(first: Int, last: Int, space: Int = 1) -> State {
  var closed = sample_state()
  close_elm(edit closed, first, last, space: space)
  closed
}

fn hold_elm(edit db: State) {
  _ = db.closures.update("work", closure => { closure.is_confirmed = false })
  park_van(edit db, [])
}

fn cancel_elm(edit db: State) {
  db.closures.remove("work")
  park_van(edit db, [])
}

test "nobody is stranded" {
  (sample, rule) = (sample_state(), "nobody is stranded")
  expect verdict(sample, "con", contractor, db => close_elm(edit db, 5, 6)) == "allowed"
  expect verdict(sample, "con", contractor, db => close_elm(edit db, 5, 6, space: 3)) == rule
  expect rule == verdict(sample, "con", contractor, db => {
    close_elm(edit db, 5, 6)
    db.stays.remove(("ann", 1))
  })
}

test "no change strands a car that has been parked" {
  (closed, rule) = (with_elm_closed(5, 6, space: 2), "nobody is stranded")
  expect verdict(closed, "ann", resident, db => db.households.put("ann", home_of("ann", 0))) == rule
  expect verdict(closed, "ann", resident, db => db.stays.remove(("ann", 1))) == rule
  expect verdict(closed, "bo", board, db => { db.entrance = "elm" }) == rule
  expect rule == verdict(closed, "con", contractor, db => {
    _ = db.closures.update("work", closure => { closure.days = in_march(5, 7) })
  })

  expect rule == verdict(closed, "bo", board, db => {
    _ = db.sections.update("gate", gate => { gate.spare_spaces = 1 })
  })
}

test "neither withdrawing from rides nor a change to a lot strands a car" {
  cars: List<Car> = [Car { id: 1, name: "Van" }]
  home = Household { address: "1 Elm", section_id: "elm", walk_limit: 1, cars, takes_rides: true }
  var riding = with_elm_closed(5, 6)
  riding.households.put("ann", Private("ann", home))
  riding.lots.put("church", church())
  space = Space { place_id: "church", number: 1 }
  park_van(edit riding, [Stay { space, days: in_march(5, 6), is_ride: true }])

  rule = "nobody is stranded"
  expect verdict(riding, "bo", board, db => db.lots.put("church", church("gate"))) == "allowed"
  expect verdict(riding, "ann", resident, db => db.households.put("ann", home_of("ann"))) == rule
  expect verdict(riding, "bo", board, db => db.lots.remove("church")) == rule
  changed =
    each(Lot { ..church(), lent: in_march(5, 5) }, Lot { ..church("gate"), has_shuttle: false })
  expect verdict(riding, "bo", board, db => db.lots.put("church", changed)) == rule
}

// This turns the clock back from midnight on March 1 to 5 pm on February 28.
fn move_to_denver(edit db: State) {
  (db.time_zone, db.evening_reached) = ("America/Denver", march(0))
}

test "no change takes back an evening that has begun" {
  sample = sample_state()
  expect verdict(sample, "bo", board, db => move_to_denver(edit db)) == "allowed"
  expect verdict(sample, "bo", board, db => { db.time_zone = "America/Denver" })
    == "no change takes back an evening that has begun"
}

test "the date never goes back past an evening that has begun" {
  // It's 5 pm or 6 pm on the 1st there, and still February 28 in Pago Pago.
  (ahead, hour) = (State { ..sample_state(), time_zone: "Pacific/Kiritimati" }, each(3, 4))
  expected = if hour == 3 {
    "allowed"
  } else {
    "the date never goes back past an evening that has begun"
  }

  expect expected == verdict(ahead, "bo", board, db => {
    (db.time_zone, db.evening_reached) = ("Pacific/Pago_Pago", march(hour - 3))
  }, hour: hour)
}

test "a time zone can't bring back a day on which a car had no space" {
  var finished = with_elm_closed(0, 0)
  finished.stays.remove(("ann", 1))
  expect verdict(finished, "bo", board, db => { db.time_zone = "Europe/Paris" }) == "allowed"
  expect verdict(finished, "bo", board, db => move_to_denver(edit db)) == "nobody is stranded"
}

test "no change of the date undoes a closure's start" {
  (first, is_held) = (each(0, 1, 2), each(false, true))
  var closed = with_elm_closed(first, 6)
  if is_held { hold_elm(edit closed) }

  expect verdict(closed, "bo", board, db => move_to_denver(edit db))
    == if first == 1 and not is_held {
      "no change of the date undoes a closure's start"
    } else {
      "allowed"
    }
}

test "a space for today or tomorrow isn't taken away" {
  day = each(1, 2, 3)
  closed = with_elm_closed(day, day)
  expect verdict(closed, "con", contractor, db => close_elm(edit db, day, day, space: 2))
    == if day == 3 { "allowed" } else { "a space for today or tomorrow isn't taken away" }
}

const may_be_in_it = "a space that a car may be in is kept for it"

fn reserve_for_van(edit db: State, number: Int, day: Int) {
  space = Space { place_id: "gate", number }
  db.reserved.put(("ann", 1), Private("ann", [Reservation { space, day: march(day) }]))
}

test "a car that's called home has its space reserved just if it may be in it" {
  (hour, is_reserved) = (each(17, 18), each(false, true))
  expected = if is_reserved == (hour == 18) { "allowed" } else { may_be_in_it }
  expect expected == verdict(with_elm_closed(2, 3), "con", contractor, db => {
    cancel_elm(edit db)
    if is_reserved { reserve_for_van(edit db, 1, 2) }
  }, hour: hour)
}

test "a later change can't forget a reserved space, or give it to another car" {
  // Ann has moved to the gate, and Bo is about to register on Elm.
  var moved = with_elm_closed(1, 1)
  cars: List<Car> = [Car { id: 1, name: "Van" }]
  moved.households.put("ann", Private("ann", Household {
    address: "1 Gate",
    section_id: "gate",
    walk_limit: 0,
    cars,
  }))

  park_van(edit moved, [])
  reserve_for_van(edit moved, 1, 1)
  expect verdict(moved, "bo", board, db => db.reserved.remove(("ann", 1))) == may_be_in_it

  number = each(1, 2)
  expected = if number == 1 { may_be_in_it } else { "allowed" }
  expect expected == verdict(moved, "bo", resident, db => {
    db.households.put("bo", home_of("bo"))
    space = Space { place_id: "gate", number }
    db.stays.put(("bo", 1), Private("bo", [Stay { space, days: in_march(1, 1) }]))
    db.unseen.put("bo", march(1))
  })
}

test "yesterday's spaces aren't forgotten, since a time zone can bring that day back" {
  day = each(-1, 0)
  var parked = with_elm_closed(day, day)
  reserve_for_van(edit parked, 2, day)
  expected = if day == 0 { "yesterday's spaces aren't altered" } else { "allowed" }
  expect verdict(parked, "bo", board, db => db.stays.remove(("ann", 1))) == expected
  expect verdict(parked, "bo", board, db => db.reserved.remove(("ann", 1))) == expected
}

test "a car's stays belong to its household" {
  expect verdict(sample_state(), "bo", board, db => db.stays.put(("ann", 1), Private("bo", [])))
    == "a car's stays belong to its household"
}

test "a car's reservations belong to its household" {
  expect verdict(sample_state(), "bo", board, db => db.reserved.put(("ann", 1), Private("bo", [])))
    == "a car's reservations belong to its household"
}

const only_holds = "anyone but the contractor and the board can only cause a hold"

test "only the contractor and the board change closures, and with a full day's notice" {
  sample = sample_state()
  expect verdict(sample, "con", each(contractor, board), db => close_elm(edit db, 3, 6))
    == "allowed"
  expect verdict(sample, "con", resident, db => close_elm(edit db, 3, 6)) == only_holds
  expect verdict(sample, "con", board, db => close_elm(edit db, 2, 6))
    == "a closure has a full day's notice"
}

test "a resident's change can put a closure on hold, but not take it off or cancel it" {
  closed = with_elm_closed(5, 6)
  var held = copy closed
  hold_elm(edit held)
  expect verdict(closed, "ann", resident, db => hold_elm(edit db)) == "allowed"
  expect verdict(held, "ann", resident, db => close_elm(edit db, 5, 6)) == only_holds
  expect verdict(closed, "ann", resident, db => cancel_elm(edit db)) == only_holds
}

test "a closure that has begun is never canceled or put on hold" {
  closed = with_elm_closed(0, 6)
  rule = "a closure that has begun is never canceled or put on hold"
  expect verdict(closed, "con", contractor, db => close_elm(edit db, 0, each(1, 9))) == "allowed"
  expect verdict(closed, "con", contractor, db => close_elm(edit db, -1, 6))
    == "a closure has a full day's notice"
  expect verdict(closed, "con", contractor, db => close_elm(edit db, 4, 6)) == rule
  expect verdict(closed, "con", contractor, db => close_elm(edit db, 0, 0)) == rule
  expect verdict(closed, "con", contractor, db => cancel_elm(edit db)) == rule
  expect verdict(closed, "con", contractor, db => hold_elm(edit db)) == rule
}

test "from 6 pm on its last day, a closure can't run longer" {
  (last, hour) = (each(1, 2), each(17, 18))
  expect verdict(
    with_elm_closed(0, last),
    "con",
    contractor,
    db => close_elm(edit db, 0, 3),
    hour: hour,
  )
    == if last == 1 and hour == 18 {
      "from 6 pm on its last day, a closure can't run longer"
    } else {
      "allowed"
    }
}

test "no car is trapped overnight" {
  // Ash and Oak are two ways to Elm. Oak is closed tomorrow, and Ash until today.
  var looped = sample_state()
  looped.sections.put("gate", Section { name: "Gate", spare_spaces: 2, joins: ["ash", "oak"] })
  looped.sections.put("elm", Section { name: "Elm", spare_spaces: 0, joins: ["ash", "oak"] })
  looped.households.put("ann", home_of("ann", 2))
  oak_day = each(2, 3)
  for (id, dates) in [("ash", in_march(0, 1)), ("oak", in_march(oak_day, oak_day))] {
    looped.sections.put(id, Section { name: id, spare_spaces: 0, joins: ["gate", "elm"] })
    looped.closures.put(id, SavedClosure {
      section_id: id,
      days: dates,
      is_confirmed: true,
      requester_id: "con",
    })
  }

  expected = if oak_day == 2 { "no car is trapped overnight" } else { "allowed" }
  expect expected == verdict(looped, "con", contractor, db => {
    _ = db.closures.update("ash", closure => { closure.days = in_march(0, 3) })
    space = Space { place_id: "gate", number: 1 }
    park_van(edit db, [Stay { space, days: in_march(oak_day, oak_day) }])
  })
}

test "a closure remembers all who asked for it" {
  (closed, rule) = (with_elm_closed(5, 6), "a closure remembers all who asked for it")
  expect verdict(closed, "bo", board, db => close_elm(edit db, 5, 7)) == rule
  expect rule == verdict(closed, "bo", board, db => {
    close_elm(edit db, 5, 7)
    _ = db.closures.update("work", closure => { closure.requester_id = "bo" })
  })

  expect "allowed" == verdict(closed, "bo", board, db => {
    close_elm(edit db, 5, 7)
    _ = db.closures.update("work", closure => closure.rescheduler_ids.push("bo"))
  })
}

test "a section has one confirmed closure at a time" {
  (closed, is_confirmed) = (with_elm_closed(5, 6), each(true, false))
  again = SavedClosure {
    section_id: "elm",
    days: in_march(6, 6),
    is_confirmed,
    requester_id: "con",
  }

  expect verdict(closed, "con", contractor, db => db.closures.put("again", again))
    == if is_confirmed { "a section has one confirmed closure at a time" } else { "allowed" }
}

test "only a household can say that it has seen its moves" {
  (closed, rule) = (with_elm_closed(5, 6), "only a household can say that it has seen its moves")
  expect verdict(closed, "ann", resident, db => db.unseen.remove("ann")) == "allowed"
  role = each(resident, contractor, board)
  expect verdict(closed, "bo", role, db => db.unseen.remove("ann")) == rule
  expect verdict(closed, "bo", role, db => db.unseen.put("ann", march(30))) == rule
  expect "allowed" == verdict(closed, "bo", board, db => {
    db.households.remove("ann")
    db.unseen.remove("ann")
  })
}

test "a change of moves is news, until the last day that it's about" {
  var seen = with_elm_closed(5, 6)
  seen.unseen.remove("ann")
  (change, news_until) = (each("another space", "canceled", "a day shorter"), each(0, 5, 6))
  expected = if news_until == 6 { "allowed" } else { "a change of moves is news" }
  expect expected == verdict(seen, "con", contractor, db => {
    match change {
      "another space" => close_elm(edit db, 5, 6, space: 2)
      "canceled" => cancel_elm(edit db)
      else => close_elm(edit db, 5, 5)
    }

    if news_until == 0 { db.unseen.remove("ann") } else { db.unseen.put("ann", march(news_until)) }
  })
}

test "forgetting the stays that are over isn't news" {
  var seen = with_elm_closed(-3, -1)
  seen.unseen.remove("ann")
  expect verdict(seen, "con", contractor, db => db.stays.remove(("ann", 1))) == "allowed"
}

test "no user can mark the day's reminders as sent" {
  (sample, rule) = (sample_state(), "no user can mark the day's reminders as sent")
  expect verdict(sample, "", 0, db => { db.reminded_on = march(1) }) == "allowed"
  expect verdict(sample, "", 0, db => { db.reminded_on = march(2) }) == rule
  expect verdict(sample, "bo", board, db => { db.reminded_on = march(1) }) == rule
}

import calls { Edit, Seen }
import server/access_test { Customer }
import server/scenarios { Reply, TestClient, anonymous }
import server/two_worlds
import ../share/days { in_march, march }
import ../share/household { Car }
import ./account { joined, signed_in }
import ./cars { acknowledge_moves }
import ./closures { close, contractor }
import ./households { household_of, resident }
import ./lots { add_lot }
import ./main { play }
import ./neighborhood
import ./people { invited }
import ./rain_delay { made_up_delay }
import ./sections { add_section, list_streets, section_id }
import ./outlook
import ./remaining

// This fails if a resident can see or change what's another's, or if a role can use what isn't for
// it. It finds each export by itself. What's meant for everyone is listed here.
test "each route keeps users apart" with scenarios {
  set_time_limit(5m)
  access_test.run(play_with_streets, set_up_users, [
    :shared("/_calls/account/join"),
    :shared("/_calls/reset/*"),
    :shared("/_calls/closures/schedule"),
    :shared("/_calls/neighborhood/settings"),
    :shared("/_calls/sections/list"),
  ])
}

// The first test lets a `:shared` route send anything. These play a scene twice, changing only a
// secret, and fail if any route then sends an outsider something different.
test "only the board can tell what a resident's email address is" with scenarios {
  set_time_limit(5m)
  two_worlds.run(play_with_streets, worlds => {
    (board, bo) = (signed_in("admin"), resident("bo", "Fir", 1, 2))
    _ = worlds.secretly_either(
      owner: board,
      outsiders: [bo, anonymous()],
      () => board.post_call(Server.people.invite("Ann", "ann@example.com", :resident)),
      () => board.post_call(Server.people.invite("Ann", "amy@example.com", :resident)),
    )

    try_writes(bo, like: household_of(bo))
  })
}

test "with nothing closed, a neighbor can't tell that a household has registered" with scenarios {
  set_time_limit(5m)
  two_worlds.run(play_with_streets, worlds => {
    ((ann, _), bo) = (invited("ann"), resident("bo", "Fir", 1, 2))
    registering = Server.households.register(on_fir(bo, "4 Fir Close", "Red Mini"))
    _ = worlds.secretly(owner: ann, outsiders: [bo, anonymous()], () => ann.post_call(registering))
    try_writes(bo, like: household_of(bo))
  })
}

test "during a closure, neither a neighbor nor the contractor learns an address or a car"
    with scenarios {
  set_time_limit(5m)
  two_worlds.run(play_with_streets, worlds => {
    ((ann, _), bo, con) = (invited("ann"), resident("bo", "Fir", 1, 2), contractor())
    _ = close(con, "Oak", 10, 12)
    (one, other) = (on_fir(bo, "4 Fir Close", "Red Mini"), on_fir(bo, "9 Fir Close", "Gray Van"))
    _ = worlds.secretly_either(
      owner: ann,
      outsiders: [bo, con, anonymous()],
      () => ann.post_call(Server.households.register(one)),
      () => ann.post_call(Server.households.register(other)),
    )

    // Closing the gate leaves everyone with no space, and the board would be told who.
    _ = con.post_call(Server.outlook.preview(none, section_id(con, "Gate"), in_march(20, 20)))
    for outsider in [copy bo, con] { try_writes(outsider, like: household_of(bo)) }
  })
}

// Either Ann or Cy has a ride, so the counts are the same.
test "neither a neighbor nor the contractor learns who takes rides, or whom to ask" with scenarios {
  set_time_limit(5m)
  two_worlds.run(play_with_streets, worlds => {
    ((ann, _), (cy, _)) = (invited("ann"), invited("cy"))
    (bo, con) = (resident("bo", "Fir", 1, 2), contractor())
    add_lot(signed_in("admin"), it => { it.spaces = 9 })
    _ = close(con, "Fir", 10, 12)
    (one, other) = (on_fir(bo, "4 Fir Close", "Red Mini"), on_fir(bo, "9 Fir Close", "Gray Van"))
    _ = worlds.secretly_either(
      owner: ann,
      outsiders: [bo, con, anonymous()],
      () => register_both(ann, one, cy, other),
      () => register_both(cy, other, ann, one),
    )

    preview = Server.outlook.preview(none, section_id(con, "Oak"), in_march(15, 15))
    for outsider in [copy bo, con] {
      _ = outsider.post_call(Server.remaining.list(march(15)))
      _ = outsider.post_call(Server.outlook.on_day(march(10)))
      _ = outsider.post_call(preview)
      try_writes(outsider, like: household_of(bo))
    }
  })
}

// The first household can't walk, and takes rides. The second hasn't agreed to them.
fn register_both(
  rider: TestClient,
  riding: Household,
  walker: TestClient,
  walking: Household,
) -> Reply {
  walker.send(Server.households.register(walking))
  rider.post_call(Server.households.register(Household {
    ..riding,
    walk_limit: 0,
    takes_rides: true,
  }))
}

fn on_fir(viewer: TestClient, address: Str, car: Str) -> Household {
  Household {
    address,
    section_id: section_id(viewer, "Fir"),
    walk_limit: 2,
    cars: [Car { id: 0, name: car }],
  }
}

// two_worlds can't make up arguments for these by itself.
fn try_writes(outsider: TestClient, like: Household) {
  settings = outsider.send(Server.neighborhood.settings())
  cars = outsider.send(Server.cars.mine())?.cars else []
  _ = outsider.post_call(Server.cars.acknowledge(Seen.of(cars)))
  _ = outsider.post_call(Server.households.update(Edit.of(like, Household {
    ..like,
    walk_limit: 3,
  })))

  _ = outsider.post_call(Server.closures.request(section_id(outsider, "Gate"), in_march(20, 20)))
  _ = outsider.post_call(Server.rain_delay.confirm(made_up_delay(outsider, 1)))
  _ = outsider.post_call(Server.neighborhood.update(Edit.of(settings, settings)))
}

fn play_with_streets(scene: fn()) {
  play(() => {
    _ = list_streets()
    scene()
  })
}

// These list what a role may use after `except`, so that a route that's added later is refused too.
const not_for_newcomers = """
  /_calls/* except /_calls/account/* /_calls/reset/* /_calls/session /_calls/sign_out
  """

const not_for_contractors = """
  /_calls/* except /_calls/account/* /_calls/reset/* /_calls/session /_calls/sign_out
  /_calls/closures/* /_calls/outlook/* /_calls/sections/list /_calls/neighborhood/settings
  /_calls/cars/mine /_calls/rain_delay/* /_calls/remaining/list
  """

// This is called for each of two users, on one server. If the test can't make an export work, it
// prints a line to add here, and a release waits for that.
fn set_up_users(name: Str) -> Customer {
  (board, (builder, _)) = (signed_in("admin"), invited("con-{name}", :contractor))
  (newcomer, signed_out) = (joined("new-{name}"), joined("old-{name}"))
  expect signed_out.post("/_calls/sign_out", "").status() == 204
  (leaver, leaver_id) = invited("left-{name}", :board)
  _ = add_section(board, "{name} Street", 0, ["Elm"])
  _ = close(builder, "{name} Street", 10, 12)
  neighbor = resident(name, "{name} Street", 1, 1)
  acknowledge_moves(neighbor)
  add_lot(board, it => { (it.name, it.has_shuttle) = ("{name} Lot", false) })
  Customer {
    people: [neighbor],
    staff: [copy board, copy builder],
    staff_only: [
      "/_calls/closures/* except /_calls/closures/schedule",
      "/_calls/households/remove",
      "/_calls/lots/*",
      "/_calls/neighborhood/* except /_calls/neighborhood/settings",
      "/_calls/outlook/*",
      "/_calls/people/*",
      "/_calls/rain_delay/*",
      "/_calls/remaining/*",
      "/_calls/roster/*",
      "/_calls/sections/* except /_calls/sections/list",
    ],
    refused: [
      (signed_out, "/_calls/account/me"),
      (newcomer, not_for_newcomers),
      (builder, not_for_contractors),
    ],
    leavers: [(leaver, board.new_call(Server.people.set_disabled(leaver_id, true)))],
  }
}

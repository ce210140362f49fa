import server/access_test { Customer }
import server/scenarios { anonymous }
import server/two_worlds
import ./account { joined, signed_in }
import ./closures { close }
import ./households { resident }
import ./main { play }
import ./people { invited }
import ./sections { add_section, list_streets }
import ./cars { acknowledge_moves }

// This fails if a user can see or change what's another's, or use what's only for staff. It finds
// each export by itself, so keep it when you replace the example. If the app is meant to share
// something, list that here.
test "each route keeps users apart" with scenarios {
  set_time_limit(5m)
  access_test.run(play_with_streets, set_up_users, [
    :shared("/_calls/account/join"),
    :shared("/_calls/reset/*"),
    :shared("/_calls/closures/schedule"),
    :shared("/_calls/neighborhood/settings"),
    :shared("/_calls/sections/list"),
  ])
}

// The test above lets a `:shared` route send anything. This one plays a scene twice, changing only
// a secret, and fails if any route then sends an outsider something different. Copy it for each
// thing that your app hides, such as a private title or a bid.
test "only the board can tell what a resident's email address is" with scenarios {
  set_time_limit(5m)
  two_worlds.run(play, worlds => {
    (admin, (bo, _)) = (signed_in("admin"), invited("bo"))
    _ = worlds.secretly_either(
      owner: admin,
      outsiders: [bo, anonymous()],
      () => admin.post_call(Server.people.invite("Ann", "ann@example.com", :resident)),
      () => admin.post_call(Server.people.invite("Ann", "amy@example.com", :resident)),
    )
  })
}

fn play_with_streets(scene: fn()) {
  play(() => {
    _ = list_streets()
    scene()
  })
}

// These list what a role may use after `except`, so that a route that's added later is refused too.
const not_for_newcomers = """
  /_calls/* except /_calls/account/* /_calls/reset/* /_calls/session /_calls/sign_out
  """

// This is called for each of two users, on one server. If the test can't make an export work, it
// prints a line to add here, and a release waits for that.
fn set_up_users(name: Str) -> Customer {
  (board, neighbor) = (signed_in("admin"), resident(name, "Fir", 1, 3))
  (newcomer, signed_out) = (joined("new-{name}"), joined("old-{name}"))
  expect signed_out.post("/_calls/sign_out", "").status() == 204
  (leaver, leaver_id) = invited("left-{name}", :board)
  _ = add_section(board, "{name} Street", 2, ["Gate"])
  _ = close(board, "{name} Street", 10, 12)
  acknowledge_moves(neighbor)
  Customer {
    people: [neighbor],
    staff: [copy board],  // They may see every user's data.
    staff_only: [
      "/_calls/people/*",
      "/_calls/roster/*",
      "/_calls/outlook/*",
      "/_calls/closures/* except /_calls/closures/schedule",
      "/_calls/neighborhood/* except /_calls/neighborhood/settings",
      "/_calls/households/remove",
      "/_calls/sections/* except /_calls/sections/list",
    ],
    refused: [(signed_out, "/_calls/account/me"), (newcomer, not_for_newcomers)],
    leavers: [(leaver, board.new_call(Server.people.set_disabled(leaver_id, true)))],
  }
}

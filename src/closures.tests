import tasks
import server/scenarios { TestClient, anonymous, wait }
import ../share/days { in_march }
import ./households { resident }
import ./main { play }
import ./neighborhood { set_time_zone }
import ./people { invited }
import ./sections { list_streets, section_id }

pub fn contractor() -> TestClient { invited("con", :contractor).0 }

// Requests a closure for those days of March, and returns its id.
pub fn close(client: TestClient, section: Str, first: Int, last: Int) -> Text {
  client.send(Server.closures.request(section_id(client, section), in_march(first, last)))
}

// Describes each closure, as in "Oak Confirmed".
pub fn listed(client: TestClient) -> List<Text> {
  Schedule { today, streets, closures } = client.send(Server.closures.schedule())
  closures.map(it => "{streets.name_of(it.section_id)} {it.phase(today).label}")
}

test "a closure is refused if the homes beyond it can't be parked" with scenarios {
  play(() => {
    (_, con) = (list_streets(), contractor())

    // From Fir, a walk of 2 reaches the three spaces on Elm and Ash, but not the one at the gate.
    _ = (resident("ann", "Fir", 2, 2), resident("bo", "Fir", 2, 2))
    expect close(con, "Oak", 10, 12) fails e
      and e.message
        == "With Oak closed on Wed, Mar 10, 1 car would have no space within walking distance."
    expect listed(con).is_empty()
    _ = close(con, "Fir", 10, 12)
    expect listed(con) == ["Fir Confirmed"]
  })
}

test "two closures that each leave a way around are refused together" with scenarios {
  play(() => {
    (_, con) = (list_streets(), contractor())
    _ = resident("ann", "Oak", 1, 1)
    _ = close(con, "Elm", 10, 12)
    expect close(con, "Ash", 12, 14) fails e
      and e.message.contains("Elm and Ash closed on Fri, Mar 12")
    _ = close(con, "Ash", 13, 14)
  })
}

test "of two such closures that are requested at once, just one is confirmed" with scenarios {
  play(() => {
    (board, con) = (list_streets(), contractor())
    _ = resident("ann", "Oak", 1, 1)
    requests =
      ["Elm", "Ash"].map(name => Server.closures.request(section_id(con, name), in_march(10, 12)))
    simulate(only: [], () => {
      callers = [copy board, copy con]
      replies = tasks.map_index(2, i => callers[i].post_call(requests[i]))
      expect replies.count(reply => reply.status() == 200) == 1
      expect listed(con).size == 1
    })
  })
}

test "a request is saved once, even if the server crashes or its disk fails" with scenarios {
  play(() => {
    (_, con) = (list_streets(), contractor())
    _ = resident("ann", "Fir", 1, 2)
    same_call = con.with_header("idempotency-key", "first")
    request = Server.closures.request(section_id(con, "Oak"), in_march(10, 12))
    _ = simulate(() => same_call.post_call(request))
    _ = same_call.send(request)
    expect listed(con) == ["Oak Confirmed"]
  })
}

test "a closure needs a full day's notice, by the neighborhood's clock" with scenarios {
  play(() => {
    (board, con) = (list_streets(), contractor())
    expect close(con, "Oak", each(-5, 1, 2), 5) fails e
      and e.message.contains("earliest start is Wed, Mar 3")
    _ = close(con, "Oak", 3, 5)

    // It's now the 2nd in UTC, but still the 1st in Denver.
    wait(18h)
    expect close(con, "Elm", 3, 5) fails e and e.message.contains("earliest start is Thu, Mar 4")
    set_time_zone(board, "America/Denver")
    _ = close(con, "Elm", 3, 5)
  })
}

test "dates that can't be meant are refused, and so is closing a section twice" with scenarios {
  play(() => {
    (_, con) = (list_streets(), contractor())
    expect close(con, "Oak", 367, 367) fails e
      and e.message == "A closure has to start within a year."
    expect close(con, "Oak", 10, 70) fails e and e.message == "A closure can last up to 60 days."
    _ = (close(con, "Oak", 366, 366), close(con, "Oak", 10, 69))
    expect close(con, "Oak", 5, 10) fails e
      and e.message == "Oak is already closed Wed, Mar 10 to Sat, May 8."
    expect con.send(Server.closures.request("missing", in_march(5, 5))) fails e
      and e.kind is :invalid
  })
}

test "only the contractor and the board can request a closure" with scenarios {
  play(() => {
    request = Server.closures.request(section_id(list_streets(), "Oak"), in_march(10, 12))
    expect anonymous().send(request) fails e and e.kind is :signed_out
    expect invited("ann", each(:newcomer, :resident)).0.send(request) fails e
      and e.kind is :forbidden
  })
}

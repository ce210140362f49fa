import server/scenarios { TestClient }
import ../share/days { in_march, march }
import ./closures { close, contractor, listed }
import ./households { resident }
import ./main { play }
import ./sections { list_streets, section_id }

fn try_out(client: TestClient, section: Str, first: Int, last: Int, id: Text? = none) -> Preview {
  client.send(Server.outlook.preview(id, section_id(client, section), in_march(first, last)))
}

test "a preview counts the homes and cars on the busiest day, and saves nothing" with scenarios {
  play(() => {
    (_, con) = (list_streets(), contractor())
    _ = (resident("ann", "Fir", 2, 2), resident("bo", "Oak", 0, 0), resident("cy", "Ash", 1, 1))
    _ = (resident("di", "Gate", 3, 1), close(con, "Ash", 12, 12))
    :fits(impact) = try_out(con, "Oak", 10, 13) else panic("it fits")
    expect (impact.day, impact.homes, impact.homes_beyond, impact.cars) == (march(12), 3, 1, 3)
    expect impact.taken.get(section_id(con, "Elm")) == 2
      and impact.taken.get(section_id(con, "Gate")) == 1
    expect listed(con) == ["Ash Confirmed"]
  })
}

test "a preview that's short offers the next days that work, and tells only the board who"
    with scenarios {
  play(() => {
    (board, con) = (list_streets(), contractor())
    _ = (
      resident("ann", "Oak", 1, 1),
      close(con, "Elm", 10, 12),
      close(con, "Elm", 15, 16),
      close(con, "Fir", 30, 30),
    )
    :short(impact, shortfall) = try_out(con, "Ash", 9, 11) else panic("it's short")
    expect impact.day == march(10) and shortfall.later == in_march(17, 19) and shortfall.fits_alone
    expect shortfall.addresses.is_empty()
    expect try_out(board, "Ash", 9, 11) is :short(_, for_board)
      and for_board.addresses == ["ann's house"]
  })
}

test "a closure that's being moved isn't counted twice" with scenarios {
  play(() => {
    (_, con) = (list_streets(), contractor())
    oak = close(con, "Oak", 10, 12)
    expect try_out(con, "Oak", 11, 13) is :objection(_)
    expect try_out(con, "Oak", 11, 13, id: oak) is :fits(impact) and impact.closed.size == 1
  })
}

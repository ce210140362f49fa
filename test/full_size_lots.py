#!/usr/bin/env python3
# Times lots and rides on the built server, with 200 sections, 20 lots and 2,000 cars. The streets
# run in one line from the gate, so the average closure cuts off a thousand cars.
from built_server import Board, change_household, date_of, delay, resident, serve, timed


def run():
    board = Board()
    today = board.today

    def whats_left(what):
        return timed(what, board, "remaining/list", chosen=today + 30)["sections"]

    ids = []
    for i in range(200):
        details = dict(name=f"Section {i}", spare_spaces=8, joins=ids[-1:])
        ids.append(board.send("sections/add", details=details))
    residents = [resident(board, i, ids[i * 4 // 5], 20 - i % 21, car_count=8) for i in range(250)]

    # The lots are lent a day apart, and it takes all of them to close the entrance.
    lots = [
        dict(name=f"Lot {i:02}", spaces=105, first_day=date_of(today + 10 + i),
             last_day=date_of(today + 430), beside=ids[i * 7], has_shuttle=True)
        for i in range(20)
    ]
    lot_ids = [board.send("lots/add", details=details) for details in lots]
    left = whats_left("what's left, with nobody taking rides")
    assert len(left) == 200 and max(len(it["to_ask"]) for it in left) > 60

    for client in residents:
        saved = client.send("households/mine")
        client.send("households/update", change=dict(was=saved, now=saved | dict(takes_rides=True)))
    assert all(it["cars"] == 0 for it in whats_left("what's left, with everyone taking rides"))
    preview = timed("a preview that waits for 20 lots", board, "outlook/preview",
                    id=None, section_id=ids[0], dates=board.days(2, 60))
    assert preview["short"][1]["later"] == board.days(29, 60)

    # One closure follows another for over a year, and each cuts off nearly everyone.
    for i in range(6):
        timed(f"closure {i + 1} of 6", board, "closures/request",
              section_id=ids[i], dates=board.days(29 + 60 * i, 60))
    timed("a preview that fits", board, "outlook/preview",
          id=None, section_id=ids[9], dates=board.days(40, 60))
    timed("a day's figures", board, "outlook/on_day", day=today + 30)
    riders = timed("the riders", board, "roster/riders", chosen=today + 30)["households"]
    assert len(riders) > 60
    timed("every household", board, "roster/list")

    timed("a larger lot further in, which spares rides", board, "lots/update", id=lot_ids[19],
          change=dict(was=lots[19], now=lots[19] | dict(spaces=500, beside=ids[165])))
    assert len(board.send("roster/riders", chosen=today + 30)["households"]) < len(riders)
    delay("a rain delay", board, 14)
    change_household("withdrawing from rides, near a lot", residents[21], takes_rides=False)
    timed("removing a lot", board, "lots/remove", id=lot_ids[5], seen=lots[5])
    assert board.count_holds() == 0
    change_household("withdrawing, far from any lot", residents[249], takes_rides=False)
    assert board.count_holds() == 6


serve(run)

#!/usr/bin/env python3
# Times the longest searches for room. All 2,000 cars are behind one lane, most places within their
# walks are closed, and the lots are full. Removing a lot then moves cars on every day of a year.
import random

from built_server import Board, date_of, delay, refused_delay, resident, serve, timed


def run():
    board, pick = Board(), random.Random(1)
    today = board.today

    # The lane is the first twelve sections, and the rest all join its end.
    ids = []
    for i in range(200):
        details = dict(name=f"Section {i}", spare_spaces=30 if i < 12 else 500, joins=ids[:12][-1:])
        ids.append(board.send("sections/add", details=details))
    for i in range(250):
        walk_limit = pick.choice([0, 2, 3, 4, 5, 20, 20])
        takes_rides = walk_limit < 20 or pick.random() < 0.5
        resident(board, i, ids[12 + i % 188], walk_limit, car_count=8, takes_rides=takes_rides)
    lots = [
        dict(name=f"Lot {i:02}", spaces=100, first_day=date_of(today), last_day=date_of(today + 430),
             beside=pick.choice(ids) if i % 2 else None, has_shuttle=i != 3)
        for i in range(20)
    ]
    lot_ids = [board.send("lots/add", details=details) for details in lots]

    timed("what's left", board, "remaining/list", chosen=today + 30)
    for i in range(6):
        dates = board.days(2 + 60 * i, 60)
        timed(f"closure {i + 1} of 6", board, "closures/request", section_id=ids[2 * i], dates=dates)
    timed("removing a lot", board, "lots/remove", id=lot_ids[5], seen=lots[5])
    closures = board.send("closures/schedule")["closures"]
    assert [it["is_confirmed"] for it in closures] == [False, False, True, True, True, True]

    # This lot goes when the work was to end, so its cars can't just slide.
    board.send("lots/update", id=lot_ids[7],
               change=dict(was=lots[7], now=lots[7] | dict(last_day=date_of(today + 361))))
    delay("a rain delay past a lot's last day", board, 14)

    # Now every lot goes when the work ends, so no one lot would do, and a closure has to move.
    for lot_id, lot in board.send("sections/list")["lots"].items():
        saved = lots[lot_ids.index(lot_id)] | dict(last_day=date_of(lot["lent"]["last"]))
        last_day = min(saved["last_day"], date_of(today + 375))
        board.send("lots/update", id=lot_id, change=dict(was=saved, now=saved | dict(last_day=last_day)))
    assert "move the work on Section 10" in refused_delay("a rain delay that's refused", board, 14)


serve(run)

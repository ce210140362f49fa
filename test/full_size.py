#!/usr/bin/env python3
# Fills the built server to its limit of 200 sections, with 1,990 cars and a year of closures, and
# times the calls that do the most planning. Every other change waits for a mutation, and the server
# refuses a call that computes for 10 seconds.
from concurrent.futures import ThreadPoolExecutor

from built_server import Board, change_household, delay, resident, serve, timed


def run():
    board = Board()

    # Twenty dead ends of ten sections each leave the gate, with two households on every section.
    gate, ids = board.send("sections/add", details=dict(name="Gate", spare_spaces=0, joins=[])), []
    for i in range(199):
        joins = [ids[-1] if i % 10 else gate]
        details = dict(name=f"Section {i}", spare_spaces=500 if i == 189 else 8, joins=joins)
        ids.append(board.send("sections/add", details=details))

    # They join two at a time, so that one's password is hashed while the other waits for the disk.
    with ThreadPoolExecutor(2) as pool:
        residents = list(pool.map(lambda i: resident(board, i, ids[i // 2], 15 + i // 2 % 5), range(398)))
    board.send("people/invite", name="The crew", email="crew@example.com", role="contractor")
    for i in range(199):
        board.send("closures/request", section_id=ids[i * 37 % 199], dates=board.days(3 + i * 7 // 4, 3))

    def preview(what, section_id, dates):
        return timed(what, board, "outlook/preview", id=None, section_id=section_id, dates=dates)

    timed("every household", board, "roster/list")
    assert "fits" in preview("a preview that fits", ids[19], board.days(2, 60))
    assert "short" in preview("a preview of closing the entrance", gate, board.days(2, 60))
    change_household("a new address", residents[18], address="1 New Way")
    settings = board.send("neighborhood/settings")
    timed("a time zone", board, "neighborhood/update",
          change=dict(was=settings, now=settings | dict(time_zone="UTC")))
    board.send("closures/request", section_id=ids[19], dates=board.days(330, 30))
    closures = board.send("closures/schedule")["closures"]
    longer = next(it for it in closures if it["days"] == board.days(330, 30))
    timed("a longer closure", board, "closures/reschedule", seen=longer, dates=board.days(330, 40))
    timed("a cancel", board, "closures/cancel", seen=longer | dict(days=board.days(330, 40)))
    assert board.count_holds() == 0

    # This household is at a dead end, so eight of its street's closures are too far to walk past.
    change_household("a shorter walk", residents[18], walk_limit=2)
    assert board.count_holds() == 8
    assert "short" in preview("a preview that's short for one household", ids[0], board.days(5, 3))

    # With the entrance at the dead end that has 500 spaces, everyone is beyond its ten closures.
    timed("a new entrance", board, "sections/make_entrance", id=ids[189])
    assert board.count_holds() == 18
    assert "short" in preview("a preview that's short for hundreds", ids[188], board.days(2, 60))
    timed("a request that's short for hundreds", board, "closures/request",
          expected=400, section_id=ids[188], dates=board.days(2, 60))
    delay("a rain delay", board, 14)
    assert board.count_holds() == 18


serve(run)

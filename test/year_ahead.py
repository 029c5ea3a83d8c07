#!/usr/bin/env python3
"""Books 250 loads a day in 30 lanes for 360 days on the built server, and then opens Loads."""
import datetime
import random
from concurrent.futures import ThreadPoolExecutor

from built_server import call, post, run, timed, wall_time

LANES, LENGTH, LOADS_A_DAY, DAYS = 30, 30, 250, 360
FIRST_DAY = datetime.datetime.combine(datetime.date.today(), datetime.time()) + datetime.timedelta(2)


def random_load(day):
    arrives = FIRST_DAY + datetime.timedelta(day, minutes=random.randrange(4 * 60, 18 * 60))
    leaves = arrives + datetime.timedelta(minutes=random.randrange(60, 12 * 60))
    if leaves.hour == 2:  # The clocks may skip that hour.
        leaves += datetime.timedelta(hours=1)
    times = {"arrives": wall_time(arrives), "leaves": wall_time(leaves)}
    return {"customer": "Bloemen", "trolleys": random.randint(1, 5)} | times


def book(load, lane_ids):
    for lane_id in lane_ids:
        reply, body = post("loads/add", typed=load | {"lane_id": lane_id})
        if reply.status == 200:
            return body
        assert "has room for" in body["message"], body
    raise SystemExit("no lane has room")


def check():
    lane_ids = [call("lanes/add", details={"name": f"L{n}", "length": LENGTH}) for n in range(LANES)]
    random.seed(7)
    loads = [random_load(day) for day in range(DAYS) for _ in range(LOADS_A_DAY)]
    with ThreadPoolExecutor(8) as clients:
        ids = list(clients.map(book, loads, [random.sample(lane_ids, LANES) for _ in loads]))

    assert ids[0] in {it["load"]["id"] for it in timed("listing/upcoming")["loads"]}


run(check)

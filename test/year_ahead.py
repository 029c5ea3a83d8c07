#!/usr/bin/env python3
"""Books 250 loads a day in 30 lanes for 360 days on the built server, and times every screen.

It does that again once each lane also has a load that stays all year. Such a load's figures depend
on every day, so they would show up a screen that's only quick because it looks at a few.
"""
import datetime
import random
from concurrent.futures import ThreadPoolExecutor

from built_server import call, post, run, timed, wall_time

LANES, LENGTH, LOADS_A_DAY, DAYS = 30, 30, 250, 360
FIRST_DAY = datetime.datetime.combine(datetime.date.today(), datetime.time()) + datetime.timedelta(2)


def random_load(day):
    arrives = FIRST_DAY + datetime.timedelta(day, minutes=random.randrange(4 * 60, 18 * 60))
    leaves = arrives + datetime.timedelta(minutes=random.randrange(60, 12 * 60))
    if leaves.hour == 2:  # The clocks may skip that hour.
        leaves += datetime.timedelta(hours=1)
    times = {"arrives": wall_time(arrives), "leaves": wall_time(leaves)}
    return {"customer": "Bloemen", "trolleys": random.randint(1, 5)} | times


def book(load, lane_ids):
    for lane_id in lane_ids:
        reply, body = post("loads/add", typed=load | {"lane_id": lane_id})
        if reply.status == 200:
            return body
        assert "has room for" in body["message"], body
    raise SystemExit("no lane has room")


def add_bulbs(lane, until):
    call("lanes/update", id=lane["id"], change={"was": lane["details"], "now": lane["details"] | {"length": LENGTH + 2}})
    arrives = wall_time(FIRST_DAY + datetime.timedelta(hours=12))
    return book({"customer": "Bulbs", "trolleys": 1, "arrives": arrives, "leaves": until}, [lane["id"]])


def time_every_screen(load_id):
    day = f"{FIRST_DAY:%Y-%m-%d}"
    timed("listing/day", date=day)
    placement = timed("listing/one", id=load_id)["listed"]["load"]["placement"]
    timed("loads/offers", id=load_id, trolleys=1, stay=placement["stay"])
    timed("lanes/list")
    assert load_id in {it["load"]["id"] for it in timed("listing/upcoming")["loads"]}


def check_every_load_is_reached(ids):
    listed, first_day = {}, None
    while True:
        month = timed("listing/upcoming", first_day=first_day)
        listed |= {it["load"]["id"]: it for it in month["loads"]}
        if not month.get("until"):
            break
        first_day = f"{datetime.date.fromisoformat(month['until'][:10]) + datetime.timedelta(1)}"  # It's in UTC.

    assert listed.keys() == set(ids)
    last_day = [listed[it] for it in ids[-LOADS_A_DAY:]]
    assert any(it["trapped_behind"] and it.get("suggestion") for it in last_day)
    for it in last_day[::10] + [listed[it] for it in ids[::2000]]:
        assert it == call("listing/one", id=it["load"]["id"])["listed"]


def check():
    lane_ids = [call("lanes/add", details={"name": f"L{n}", "length": LENGTH}) for n in range(LANES)]
    random.seed(7)
    loads = [random_load(day) for day in range(DAYS) for _ in range(LOADS_A_DAY)]
    with ThreadPoolExecutor(8) as clients:
        ids = list(clients.map(book, loads, [random.sample(lane_ids, LANES) for _ in loads]))

    time_every_screen(ids[0])
    check_every_load_is_reached(ids)
    time_every_screen([add_bulbs(lane, until=loads[-1]["leaves"]) for lane in call("lanes/list")][0])


run(check)

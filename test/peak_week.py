#!/usr/bin/env python3
"""Runs the built server through the week before Valentine's Day, when every lane is full.

Eight clients try to enter 3,000 loads in 30 lanes at once. This then counts each lane's trolleys
for itself, and times the queries that an open screen repeats. Last, it replans a day of over
250 loads and puts off a truck that takes loads from every lane, and counts for itself what each does.
"""
import datetime
import random
from concurrent.futures import ThreadPoolExecutor

from built_server import call, post, run, timed, wall_time

LANES, LENGTH, LOADS, DAYS = 30, 20, 3000, 7
FIRST_DAY = datetime.datetime.combine(datetime.date.today(), datetime.time()) + datetime.timedelta(2)


def random_load(lane_ids):
    # Nothing moves between 02:00 and 03:00, which the clocks may skip.
    def some_time_on(day):
        return FIRST_DAY + datetime.timedelta(day, minutes=random.randrange(180, 1440, 15))

    day = random.randrange(DAYS)
    arrives, leaves = sorted([some_time_on(day), some_time_on(day + random.randrange(2))])
    return {
        "customer": "Bloemen",
        "trolleys": random.randint(1, 6),
        "arrives": wall_time(arrives),
        "leaves": wall_time(leaves + datetime.timedelta(minutes=5)),
        "lane_id": random.choice(lane_ids),
    }


def try_to_add(load):
    reply, body = post("loads/add", typed=load)
    assert reply.status == 200 or "has room for" in body["message"], body
    return reply.status == 200


def fullest(placements):
    changes = [(it["stay"]["arrives"], it["trolleys"]) for it in placements]
    changes += [(it["stay"]["leaves"], -it["trolleys"]) for it in placements]
    most = inside = 0
    for _, change in sorted(changes):
        inside += change
        most = max(most, inside)
    return most


def count_pulls(placements):
    def departures_held_up(front):
        return {
            back["stay"]["leaves"]
            for back in placements
            if back["lane_id"] == front["lane_id"]
            and back["stay"]["arrives"] < front["stay"]["arrives"] < back["stay"]["leaves"] < front["stay"]["leaves"]
        }

    return sum(front["trolleys"] * len(departures_held_up(front)) for front in placements)


def saved_placements():
    return {it["load"]["id"]: it["load"]["placement"] for it in call("listing/upcoming")["loads"]}


def check_replan(lane_ids):
    day, before = f"{FIRST_DAY:%Y-%m-%d}", saved_placements()
    assert len(call("listing/day", date=day)["loads"]) >= 250
    plan = timed("replan/propose", day=day, kept_ids=[])["better"]
    assert saved_placements() == before

    moves = [{"id": it["load"]["id"], "was": it["load"]["placement"], "lane_id": it["new_lane_id"]} for it in plan["moves"]]
    timed("replan/apply", moves=moves, shown_saving=plan["saving"])
    print(f"{len(moves)} moves saved {plan['saving']}")
    after = saved_placements()
    assert after == before | {it["id"]: it["was"] | {"lane_id": it["lane_id"]} for it in moves}
    assert count_pulls(before.values()) - count_pulls(after.values()) == plan["saving"]
    for lane_id in lane_ids:
        assert fullest([it for it in after.values() if it["lane_id"] == lane_id]) <= LENGTH


def check_late_truck(lane_ids):
    # Each lane is filled with loads of one trolley, and the one at the back is another truck's.
    start = FIRST_DAY + datetime.timedelta(DAYS + 3, hours=6)

    def add(lane_id, place):
        arrives = start + datetime.timedelta(minutes=place)
        leaves = start + datetime.timedelta(hours=9, minutes=0 if place else 15)
        times = {"arrives": wall_time(arrives), "leaves": wall_time(leaves)}
        return call("loads/add", typed={"customer": "Lidl", "trolleys": 1, "lane_id": lane_id} | times)

    for lane_id in lane_ids:
        add(lane_id, 0)
    truck = [add(lane_id, place) for lane_id in lane_ids for place in range(1, LENGTH)]
    before = saved_placements()
    leaves = before[truck[0]]["stay"]["leaves"]
    rise = timed("trucks/put_off", id=truck[0], shown={"customer": "Lidl", "leaves": leaves})

    after, later = saved_placements(), leaves.replace(":00:00", ":30:00")
    assert after == before | {it: before[it] | {"stay": before[it]["stay"] | {"leaves": later}} for it in truck}
    assert rise == len(truck) == count_pulls(after.values()) - count_pulls(before.values())


def check():
    lane_ids = [call("lanes/add", details={"name": f"L{n}", "length": LENGTH}) for n in range(LANES)]
    random.seed(14)
    with ThreadPoolExecutor(8) as clients:
        saved = sum(clients.map(try_to_add, [random_load(lane_ids) for _ in range(LOADS)]))

    loads = [listed["load"] for listed in timed("listing/upcoming")["loads"]]
    print(f"{saved} of {LOADS} loads fitted")
    assert LOADS / 4 < len(loads) == saved < LOADS
    for lane_id in lane_ids:
        assert fullest([it["placement"] for it in loads if it["placement"]["lane_id"] == lane_id]) <= LENGTH

    timed("listing/day", date=f"{FIRST_DAY + datetime.timedelta(3):%Y-%m-%d}")
    timed("listing/one", id=loads[len(loads) // 2]["id"])
    check_replan(lane_ids)
    check_late_truck(lane_ids)


run(check)

#!/usr/bin/env python3
"""Runs two copies of the built server on one database, with a season of the longest safaris.

Usage: season.py [DEPARTURES [DAYS]], with PROGRAM, PORT and DATABASE_URL set.
"""
import datetime
import json
import os
import subprocess
import sys
import time
import urllib.error
import urllib.request
from concurrent.futures import ThreadPoolExecutor
from dataclasses import dataclass

DEPARTURES = int(sys.argv[1]) if len(sys.argv) > 1 else 100
DAYS = int(sys.argv[2]) if len(sys.argv) > 2 else 120
TOKEN = "the-admin-token-for-this-script"
PORTS = [int(os.environ["PORT"]) + copy for copy in range(2)]
TITLE = "\N{ELEPHANT}" * 500
START = datetime.date.today() + datetime.timedelta(30)


def call(method, path, body=None, copy=0, allowed=(200, 201)):
    request = urllib.request.Request(
        f"http://127.0.0.1:{PORTS[copy]}{path}",
        method=method,
        data=None if body is None else json.dumps(body, ensure_ascii=False).encode(),
        headers={"authorization": f"Bearer {TOKEN}", "content-type": "application/json"},
    )
    try:
        reply = urllib.request.urlopen(request, timeout=300)
    except urllib.error.HTTPError as refusal:
        reply = refusal
    text = reply.read()
    assert reply.status in allowed, (method, path, reply.status, text[:300])
    return json.loads(text)


def wait_until_up(copy):
    for _ in range(600):
        try:
            return call("GET", "/lodges", copy=copy)
        except OSError:
            time.sleep(0.1)
    sys.exit("the server didn't start")


def nights(shown):
    """Returns a departure's lodges, having checked its dates and its transfers."""
    start, last = datetime.date.fromisoformat(shown["starts_on"]), None
    for offset, day in enumerate(shown["days"]):
        assert day["date"] == str(start + datetime.timedelta(offset))
        if last in (None, day["lodge"]):
            assert day["transfer"] is None
        else:
            assert (day["transfer"]["from"], day["transfer"]["to"]) == (last, day["lodge"])
        last = day["lodge"]
    return [day["lodge"]["id"] for day in shown["days"]]


def push(route, body):
    began = time.monotonic()
    report = call("POST", f"/masters/1/{route}", body)["departures"]
    print(f"{route}: {len(report['applied'])} applied, {len(report['held'])} held:",
          f"{time.monotonic() - began:.1f} s", flush=True)
    return report


def change_master(edits):
    return push("changes", {"edits": edits})


def timed(method, path, body=None):
    began = time.monotonic()
    reply = call(method, path, body)
    print(f"{method} {path}: {time.monotonic() - began:.2f} s", flush=True)
    return reply


def reference(date, lodge):
    return f"{date} at {lodge}".ljust(200, "\N{TENT}")


def gather_spares(departure, book):
    for bed in book:
        path = f"/departures/{departure}/spares/{bed['date']}/{bed['lodge_id']}"
        call("PUT", path, {"reference": reference(bed["date"], bed["lodge_id"])}, copy=1)


def all_spares():
    page = timed("GET", "/spares")
    spares = page["items"]
    while page.get("next"):
        page = call("GET", f"/spares?after={page['next']}")
        spares += page["items"]
    return spares


def confirm(departure, date, lodge, **options):
    booking = {"lodge_id": lodge, "reference": reference(date, lodge)}
    return call("PUT", f"/departures/{departure}/confirmations/{date}", booking, **options)


def latest_master():
    return call("GET", "/masters/1")


def add_departures(agent):
    new = {"master_id": 1, "agent_id": agent, "party": "A party", "starts_on": str(START)}
    return [call("POST", "/departures", new)["id"] for _ in range(DEPARTURES)]


@dataclass
class Season:
    """The ids that the set-up was given."""
    agent: int
    lodges: list
    departures: list


def set_up():
    """Adds a chain of lodges, a master with a night at each but the first, and its departures."""
    agent = call("POST", "/accounts", {"name": "Ann", "role": "agent"})["id"]
    lodges = [call("POST", "/lodges", {"name": f"Lodge {n}"})["id"] for n in range(DAYS)]
    for here, there in zip(lodges, lodges[1:]):
        call("PUT", "/roads", {"from_lodge_id": here, "to_lodge_id": there, "km": 80, "minutes": 120})

    days = [{"title": TITLE, "lodge_id": lodge} for lodge in lodges[1:]]
    call("POST", "/masters", {"name": "Grand Tour", "days": days})
    return Season(agent, lodges, add_departures(agent))


def race_a_new_first_day(season):
    """While one copy shifts every night of every trip, the other confirms some of the first nights.

    Returns the departures that were confirmed in time, and so are held.
    """
    ids, lodges = season.departures, season.lodges

    def try_to_confirm(departure):
        return "days" in confirm(departure, START, lodges[1], copy=1, allowed=(200, 409))

    before = latest_master()["days"][0]["id"]
    first = {"type": "insert_day", "before": before, "title": TITLE, "lodge_id": lodges[0]}
    confirmed = [departure for departure in ids[:2] if try_to_confirm(departure)]
    with ThreadPoolExecutor(5) as pool:
        tries = [pool.submit(try_to_confirm, departure) for departure in ids[2:4]]
        pushed = pool.submit(change_master, [first])
        tries += [pool.submit(try_to_confirm, departure) for departure in ids[4:20]]
    confirmed += [departure for departure, won in zip(ids[2:], tries) if won.result()]

    assert confirmed[:2] == ids[:2]
    assert [held["departure_id"] for held in pushed.result()["held"]] == sorted(confirmed)
    for departure in ids:
        shown = call("GET", f"/departures/{departure}", copy=1)
        assert nights(shown) == (lodges[1:] if departure in confirmed else lodges)
        assert (shown["pending"] is not None) == (departure in confirmed)
    return confirmed


def make_the_largest_change(held):
    """Sends as many edits as a change may have, each with the longest title."""
    day_ids = [day["id"] for day in call("GET", f"/departures/{held[0]}")["days"]]
    retitles = [
        {"type": "retitle", "day_id": day_ids[n % len(day_ids)], "title": "\N{LION FACE}" * 500}
        for n in range(500)
    ]
    assert len(change_master(retitles)["applied"]) == DEPARTURES - len(held)
    assert len(call("GET", f"/departures/{held[0]}")["pending"]["changes"]) == DAYS
    assert len(call("POST", f"/departures/{held[0]}/edits", {"edits": retitles})["days"]) == DAYS - 1


def rebook_every_night(lodges, rebooked, others):
    """Moves every night of one fully confirmed trip. Each of the others stays held, with one spare."""
    for offset, lodge in enumerate(lodges):
        confirm(rebooked, START + datetime.timedelta(offset), lodge)
    for departure in others:
        confirm(departure, START, lodges[0])

    first = latest_master()["days"][0]
    assert change_master([{"type": "remove_day", "day_id": first["id"]}])["held"]
    plan = timed("GET", f"/departures/{rebooked}/rebooking")
    assert (len(plan["book"]), len(plan["give_back"])) == (DAYS - 1, DAYS)
    gather_spares(rebooked, plan["book"])
    for departure in others:
        gather_spares(departure, plan["book"][:1])

    # The first page needs a plan for each departure, and many planners read it at once.
    with ThreadPoolExecutor(12) as pool:
        for listed in [pool.submit(all_spares) for _ in range(12)]:
            assert [spare["is_needed"] for spare in listed.result()] == [True] * (DAYS - 1 + len(others))

    shown = timed("POST", f"/departures/{rebooked}/rebook", {"version": plan["version"]})
    assert nights(shown) == lodges[1:]
    assert all(day["confirmation"] == reference(day["date"], day["lodge"]["id"]) for day in shown["days"])
    assert call("GET", f"/departures/{rebooked}")["days"] == shown["days"]
    unneeded = [spare["reference"] for spare in all_spares() if not spare["is_needed"]]
    assert unneeded == [bed["reference"] for bed in plan["give_back"]]


def release_the_first_night(departure, confirmed_at, spare_at):
    """That date has a confirmation at one lodge, and a spare at another."""
    trip = f"/departures/{departure}"
    first, *rest = call("GET", trip)["days"]
    release = f"{trip}/confirmations/{START}?lodge_id="
    assert call("DELETE", f"{release}{spare_at}", allowed=(409,))["code"] == "is_spare"
    assert call("DELETE", f"{trip}/spares/{START}/{confirmed_at}", allowed=(409,))["code"] == "is_confirmed"
    assert timed("DELETE", f"{release}{confirmed_at}")["days"] == [{**first, "confirmation": None}] + rest


def restore_all_days_but_one(season, master):
    """Removes them and restores `master`. The parties with beds have kept them, and as many others haven't."""
    ids = season.departures
    assert len(master["days"]) == DAYS
    assert call("GET", f"/masters/1?version={master['version']}") == master
    report = change_master([{"type": "remove_day", "day_id": day["id"]} for day in master["days"][1:-1]])
    assert len(report["held"]) == len(ids)
    shortest = latest_master()["version"]
    for departure in ids:
        call("POST", f"/departures/{departure}/decline", {"through_version": shortest})
    others = add_departures(season.agent)

    # It would shift the confirmed nights of those that lack the first day.
    shifted = [departure for departure in ids if len(call("GET", f"/departures/{departure}")["days"]) < DAYS]
    report = push("restore", {"version": master["version"]})
    assert [held["departure_id"] for held in report["held"]] == sorted(shifted)
    assert report["applied"] == sorted(set(ids + others) - set(shifted))
    assert latest_master()["days"] == master["days"]
    for departure in report["applied"]:
        days = call("GET", f"/departures/{departure}", copy=1)["days"]
        assert [{key: day[key] for key in master["days"][0]} for day in days] == master["days"]
    timed("GET", f"/departures/{shifted[-1]}")


def run():
    """Each scenario starts from what the one before it left."""
    season = set_up()
    held = race_a_new_first_day(season)
    make_the_largest_change(held)
    longest = latest_master()

    rebooked, *others = [departure for departure in season.departures if departure not in held]
    rebook_every_night(season.lodges, rebooked, others)
    release_the_first_night(rebooked, confirmed_at=season.lodges[1], spare_at=season.lodges[0])
    restore_all_days_but_one(season, longest)


servers = [
    subprocess.Popen([os.environ["PROGRAM"]], env={**os.environ, "PORT": str(port), "ADMIN_TOKEN": TOKEN})
    for port in PORTS
]
try:
    for copy in range(len(servers)):
        wait_until_up(copy)
    run()
finally:
    for server in servers:
        server.terminate()
        server.wait()

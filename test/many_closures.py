#!/usr/bin/env python3
"""Briefs plans with very many closures, and checks the processor time that it takes."""
import itertools
import json
import os
import random
import resource
import subprocess
from datetime import datetime, timedelta

from plans import at, place

LIMITS = {"speed_knots": 400, "max_distance_nm": 900, "max_minutes": 180}
FLIGHT_SECONDS, MOST_SECONDS = 6 * 3600, 10


def limit_time():
    resource.setrlimit(resource.RLIMIT_CPU, (MOST_SECONDS, MOST_SECONDS))


def brief(plan):
    run = subprocess.run(
        [os.environ["PROGRAM"], "--briefing", "--json"],
        input=json.dumps(plan).encode(),
        capture_output=True,
        preexec_fn=limit_time,
    )
    assert run.returncode >= 0, f"it was stopped, with a limit of {MOST_SECONDS} seconds"
    return run


# The only airport is closed for every other tenth of a second, during a hold over it or a slow leg.
closures = [{"from": at(k / 5 + 0.1), "until": at(k / 5 + 0.2)} for k in range(100_000)]
for last_lon, last_start in [(170, "05:33:20.000"), (171, "05:25:11.874")]:
    run = brief({
        "limits": LIMITS,
        "waypoints": [
            {"time": at(0), "position": place(0, 170)},
            {"time": at(FLIGHT_SECONDS), "position": place(0, last_lon)},
        ],
        "airports": [{"name": "A", "position": place(0, 170), "closures": closures}],
    })
    assert run.returncode == 1, run.stderr
    report = json.loads(run.stdout)
    assert len(report["gaps"]) == 100_000
    statuses = [stretch["status"] for stretch in report["stretches"]]
    assert statuses == ["covered", "closed"] * 100_000 + ["covered"]
    start, end = (datetime.fromisoformat(report["stretches"][-1][e]["time"]) for e in ["start", "end"])
    assert (start + timedelta(microseconds=500)).time().isoformat("milliseconds") == last_start, start
    assert end.isoformat() == at(FLIGHT_SECONDS), end


def seconds_to_brief(plan):
    before = resource.getrusage(resource.RUSAGE_CHILDREN)
    run = brief(plan)
    after = resource.getrusage(resource.RUSAGE_CHILDREN)
    assert run.returncode in (0, 1), run.stderr
    return after.ru_utime + after.ru_stime - before.ru_utime - before.ru_stime


def drawn_plan(seed, kinds, legs, count):
    """Returns a plan with an airport of each kind, nearest first, and this many closures in all."""
    rng = random.Random(seed)
    step = rng.choice([0, 1]) / legs
    order = rng.choice([list.sort, list.reverse, rng.shuffle])
    each = count // kinds.count("often closed")
    period = FLIGHT_SECONDS / each
    airports = []
    for rank, kind in enumerate(kinds):
        spans = [(-3600, 2 * FLIGHT_SECONDS)] if kind == "closed" else []
        if kind == "often closed":
            starts = [period * (k + rng.random()) for k in range(each)]
            spans = [(start, start + period * rng.uniform(0.1, 0.9)) for start in starts]
        order(spans)
        closures = [{"from": at(start), "until": at(until)} for start, until in spans]
        airports.append({"name": f"{rank}", "position": place(rank, 170), "closures": closures})
    rng.shuffle(airports)
    waypoints = [
        {"time": at(FLIGHT_SECONDS * i / legs), "position": place(0, 170 + step * i)}
        for i in range(legs + 1)
    ]
    return {"limits": LIMITS, "waypoints": waypoints, "airports": airports}


# Whatever the other airports are, the time grows about as the closures do. With 16 times as many,
# it would grow 256-fold if any step looked at them all for each stretch.
KINDS = ["often closed", "open", "closed"]
mixes = [mix for size in (1, 2) for mix in itertools.product(KINDS, repeat=size)]
mixes += [(KINDS[0], *random.Random(seed).choices(KINDS, k=3)) for seed in range(2)]
mixes = [mix for mix in mixes if "often closed" in mix]
for seed, (kinds, legs) in enumerate(itertools.product(mixes, [1, 30])):
    few, many = (seconds_to_brief(drawn_plan(seed, kinds, legs, n)) for n in (3_000, 48_000))
    assert many < 48 * few, f"{kinds} on {legs} legs took {few:.2f} seconds, and then {many:.2f}"

#!/usr/bin/env python3
"""Runs the built program on a plan far larger than a real one, whose gaps are known."""
import json
import math
import os
import random
import subprocess
from datetime import datetime

from plans import at, place

LEGS, DISTANT_AIRPORTS, CLOSURES = 10_000, 40_000, 10_000

# The route follows the equator from 130 east to 130 west, at a degree every 400 seconds.
waypoints = [{"time": at(4 * i), "position": place(0, 130 + i / 100)} for i in range(LEGS + 1)]

# An airport at every other degree reaches 0.9 degrees each way, which leaves 50 gaps of 0.2.
degree_nm = 6_371_008.8 / 1852 * math.pi / 180
limits = {"speed_knots": 400, "max_distance_nm": 0.9 * degree_nm, "max_minutes": 60}
airports = [{"name": f"open {i}", "position": place(0, 130 + i)} for i in range(0, 101, 2)]

# These are in reach from inside the gaps, but their many closures leave no moment open.
closures = [{"from": at(5 * i), "until": at(5 * i + 5)} for i in range(CLOSURES)]
for i in range(1, 100, 10):
    airports.append({"name": f"closed {i}", "position": place(0.1, 130 + i), "closures": closures})

rng = random.Random(1)
for i in range(DISTANT_AIRPORTS):
    lat = rng.choice([-1, 1]) * rng.uniform(1, 90)
    airports.append({"name": f"distant {i}", "position": place(lat, rng.uniform(-180, 180))})


def run_plan():
    with open("plan.json", "w") as file:
        json.dump({"limits": limits, "waypoints": waypoints, "airports": airports}, file)
    command = [os.environ["PROGRAM"], "--json", "plan.json"]
    return subprocess.run(command, capture_output=True, text=True)


run = run_plan()
assert run.returncode == 1, run.stderr
gaps = json.loads(run.stdout)["gaps"]
assert len(gaps) == 50, len(gaps)
for i, gap in enumerate(gaps):
    # The aircraft is still covered at the moment when it's exactly at a limit.
    assert datetime.fromisoformat(gap["start"]["time"]).isoformat() == at(800 * i + 360.000001), gap
    assert datetime.fromisoformat(gap["end"]["time"]).isoformat() == at(800 * i + 440), gap

# With the largest margin, a closure that ended ten hours before takeoff blocks every arrival.
limits["margin_minutes"] = 1440
for airport in airports:
    airport.setdefault("closures", [{"from": at(-36_001), "until": at(-36_000)}])
run = run_plan()
assert run.returncode == 1, run.stderr
[gap] = json.loads(run.stdout)["gaps"]
ends = [datetime.fromisoformat(gap[end]["time"]).isoformat() for end in ["start", "end"]]
assert ends == [at(0), at(4 * LEGS)], gap

# A repeat is refused though it's last in the list, and never in reach.
last = len(airports) - 1
airports.append({"name": "again", "position": airports[last]["position"]})
run = run_plan()
assert (run.returncode, run.stdout) == (2, ""), run.stderr
assert f"airports[{last + 1}] repeats the position of airports[{last}]:" in run.stderr, run.stderr

#!/usr/bin/env python3
"""Briefs 300 legs with 5,000 airports, each of which is the nearest in its turn."""
import json
import os
import subprocess
from datetime import datetime

from plans import TAKEOFF, at, place

LEGS, AIRPORTS = 300, 5_000

# The route follows the equator from 130 east to 130 west, and passes an airport every 9 seconds.
# They're listed from the far end, which is the order that would be slowest to search.
waypoints = [{"time": at(150 * i), "position": place(0, 130 + i / 3)} for i in range(LEGS + 1)]
positions = [place((-1) ** i, 230 - (i + 0.5) / 50) for i in range(AIRPORTS)]

for status, reach, closures in [
    ("covered", 20_000, []),
    ("closed", 20_000, [{"from": at(0), "until": at(1e6)}]),
    ("out_of_reach", 1, []),
]:
    plan = {
        "limits": {"speed_knots": 400, "max_distance_nm": reach, "max_minutes": 1e6},
        "waypoints": waypoints,
        "airports": [
            {"name": f"airport {i}", "position": position, "closures": closures}
            for i, position in enumerate(positions)
        ],
    }
    command = [os.environ["PROGRAM"], "--briefing", "--json"]
    run = subprocess.run(command, input=json.dumps(plan), capture_output=True, text=True)
    is_covered = status == "covered"
    assert run.returncode == (0 if is_covered else 1), run.stderr

    report = json.loads(run.stdout)
    assert list(report) == ["gaps", "stretches", "longest_covered"]
    assert (report["longest_covered"] is not None) == is_covered
    assert len(report["stretches"]) == AIRPORTS
    for i, stretch in enumerate(report["stretches"]):
        index = AIRPORTS - 1 - i
        seconds = (datetime.fromisoformat(stretch["start"]["time"]) - TAKEOFF).total_seconds()
        assert abs(seconds - 9 * i) < 1e-7 and stretch["status"] == status, stretch
        assert stretch["airport"] == {"index": index, "name": f"airport {index}"}, stretch
        assert stretch["equal_time_point"] == (is_covered and i > 0), stretch
        assert list(stretch["longest"]) == ["nm", "minutes"], stretch
        assert list(stretch["window"] or []) == (["earliest", "latest"] if is_covered else [])

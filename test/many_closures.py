#!/usr/bin/env python3
"""Briefs plans with very many closures, and checks the processor time that it takes."""
import json
import os
import resource
import subprocess
from datetime import datetime, timedelta, timezone

TAKEOFF = datetime(2027, 1, 6, tzinfo=timezone.utc)
LIMITS = {"speed_knots": 400, "max_distance_nm": 900, "max_minutes": 180}
FLIGHT_SECONDS, MOST_SECONDS = 6 * 3600, 10


def at(seconds):
    return (TAKEOFF + timedelta(seconds=seconds)).isoformat()


def place(lat, lon):
    return {"lat": lat, "lon": lon}


def limit_time():
    resource.setrlimit(resource.RLIMIT_CPU, (MOST_SECONDS, MOST_SECONDS))


def brief(plan):
    run = subprocess.run(
        [os.environ["PROGRAM"], "--briefing", "--json"],
        input=json.dumps(plan).encode(),
        capture_output=True,
        preexec_fn=limit_time,
    )
    assert run.returncode >= 0, f"it was stopped, with a limit of {MOST_SECONDS} seconds"
    return run


# The only airport is closed for every other tenth of a second, during a hold over it or a slow leg.
closures = [{"from": at(k / 5 + 0.1), "until": at(k / 5 + 0.2)} for k in range(100_000)]
for last_lon, last_start in [(170, "05:33:20.000"), (171, "05:25:11.874")]:
    run = brief({
        "limits": LIMITS,
        "waypoints": [
            {"time": at(0), "position": place(0, 170)},
            {"time": at(FLIGHT_SECONDS), "position": place(0, last_lon)},
        ],
        "airports": [{"name": "A", "position": place(0, 170), "closures": closures}],
    })
    assert run.returncode == 1, run.stderr
    report = json.loads(run.stdout)
    assert len(report["gaps"]) == 100_000
    statuses = [stretch["status"] for stretch in report["stretches"]]
    assert statuses == ["covered", "closed"] * 100_000 + ["covered"]
    start, end = (datetime.fromisoformat(report["stretches"][-1][e]["time"]) for e in ["start", "end"])
    assert (start + timedelta(microseconds=500)).time().isoformat("milliseconds") == last_start, start
    assert end.isoformat() == at(FLIGHT_SECONDS), end

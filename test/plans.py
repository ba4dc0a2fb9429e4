"""Short ways to write a plan's times and positions, for the scripts beside this file."""
from datetime import datetime, timedelta, timezone

TAKEOFF = datetime(2027, 1, 6, tzinfo=timezone.utc)


def at(seconds):
    return (TAKEOFF + timedelta(seconds=seconds)).isoformat()


def place(lat, lon):
    """The longitude may run east past 180."""
    return {"lat": lat, "lon": lon - 360 if lon > 180 else lon}

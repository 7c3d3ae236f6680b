#!/usr/bin/env -S python3 -B
"""Runs the largest spreads through the built server."""
from concurrent.futures import ThreadPoolExecutor

from harness import HOURS, MAX_LOSSES, NO_ROOM, TRILLION, Analyst, run, running_server

ALL_NEW = "OK entered 8,784 losses, and already had 0"


def largest_spread(number):
    """Every hour, with the longest names and the largest amount."""
    return f"SPREAD {number:035} {0:040} 0 {HOURS - 1} {TRILLION}"


def check_quota():
    analyst = Analyst()
    for command in ["NEW gulf 72", "LAYER low 10m 30m 40m", "LAYER top 30m 60m 30m"]:
        analyst.do(command)
    for i in range(1, 6):
        assert analyst.do(f"SPREAD y{i} ida 0 8783 8784") == [ALL_NEW]
    assert analyst.send("SPREAD y6 ida 0 8783 8784") == [f"ERR full: a season can have {MAX_LOSSES} losses"]
    assert analyst.do("STORMS")[1].split()[:3] == ["ida", "0-8783", "43920"]
    assert {row.split()[2] for row in analyst.do("LIST ida")[1:-1]} == {"1.00"}

    assert analyst.do("SPREAD y6 ida 1 6080 1") == ["OK entered 6,080 losses, and already had 0"]
    assert analyst.do("SPREAD y1 ida 0 8783 8784") == ["OK entered 0 losses, and already had 8784"]


def check_largest_spread():
    analyst = Analyst()
    analyst.do("NEW largest 72")
    assert analyst.do(largest_spread(0)) == [ALL_NEW]


def check_after_kill():
    analyst = Analyst()
    analyst.do("USE largest")
    assert analyst.do(f"LIST {0:040}")[-1] == f"OK 8,784 losses of {TRILLION:,}.00 in all"


def check_crowd_fills_server():
    """Twelve analysts spread more at once than there's room for. They're told so, and nothing is half entered."""
    most = MAX_LOSSES // HOURS

    def fill(analyst):
        for saved in range(most):
            [reply] = analyst.send(largest_spread(saved))
            if reply != ALL_NEW:
                assert reply == NO_ROOM, reply
                return saved
        return most

    crowd = [Analyst() for _ in range(12)]
    for season, analyst in enumerate(crowd):
        analyst.do(f"NEW {season:040} 72")
    with ThreadPoolExecutor(len(crowd)) as pool:
        saved = list(pool.map(fill, crowd))
    assert sum(saved) * HOURS >= 200_000 and min(saved) < most, saved

    for season, analyst in enumerate(crowd):
        assert analyst.do("STORMS")[-1].endswith(f" of {saved[season] * TRILLION:,}.00 entered")
        analyst.do(f"DROP {season:040}")


with running_server():
    run(check_quota, check_largest_spread)

with running_server():
    run(check_after_kill)

with running_server(data="small", STET_MEMORY="220M"):
    run(check_crowd_fills_server)

#!/usr/bin/env -S python3 -B
"""Fills the built server's memory in the costliest way."""
import itertools
from concurrent.futures import ThreadPoolExecutor

from harness import HOURS, MAX_LOSSES, TRILLION, Analyst, add_until_full, run, running_server


def check_full_server_still_works():
    """However it was filled, the server says so, and can still do all that adds nothing."""

    def load_season(name, storms):
        analyst = Analyst()
        reply = analyst.send(f"NEW {name:040} 1")[-1]
        if not reply.startswith("OK"):
            return reply
        for i in range(16):
            analyst.do(f"LAYER {i:040} {i}m {i + 1}m {TRILLION}")
        rows = "".join(f"{i:040} {i % storms:040} {i % HOURS} 20m\n" for i in range(MAX_LOSSES))
        return analyst.send(f"SUBMIT\n{rows}END")[-1]

    def confirm(storm):
        analyst.do(f"EVENT {storm:040}")
        return analyst.send("CONFIRM 1")[-1]

    # Season 0 is the costliest to drop, and season 1 to look at.
    assert load_season(0, storms=MAX_LOSSES).startswith("OK")
    assert load_season(1, storms=1).startswith("OK")
    analyst = Analyst()
    analyst.do(f"USE {0:040}")
    for storm in range(MAX_LOSSES // 2):
        assert confirm(storm).startswith("OK")

    def more_seasons(loader):
        return (load_season(name, storms=1) for name in itertools.count(2 + loader, 5))

    # Four analysts load seasons at once. Any room that they leave goes to settlements first.
    with ThreadPoolExecutor(4) as pool:
        list(pool.map(add_until_full, map(more_seasons, range(4))))
    settlements = map(confirm, range(MAX_LOSSES // 2, MAX_LOSSES))
    add_until_full(itertools.chain(settlements, more_seasons(4)))

    analyst.do("STORMS")
    analyst.do(f"USE {1:040}")
    for command in [f"LIST {0:040}", f"EVENT {0:040}", "SCAN", "TRY 0", f"UNLOSS {1:040}"]:
        analyst.do(command)
    assert analyst.do(f"LOSS {0:040} {0:040} 0 20m") == [f"OK already had loss {0:040}"]

    for row in analyst.do("SEASONS")[1:-1]:
        analyst.do(f"DROP {row.split()[0]}")
    assert load_season(0, storms=1).startswith("OK")


with running_server(data="crowded", STET_MEMORY="320M"):
    run(check_full_server_still_works)

#!/usr/bin/env -S python3 -B
"""Fills the built server's memory in the costliest way."""
import itertools
from concurrent.futures import ThreadPoolExecutor

from harness import MAX_LOSSES, Analyst, add_until_full, largest_season, longest_name, run, running_server


def check_full_server_still_works():
    """However it was filled, the server says so, and can still do all that adds nothing."""

    def confirm(storm):
        analyst.do(f"EVENT {storm:040}")
        return analyst.send("CONFIRM 1")[-1]

    # Season 0 is the costliest to drop, and season 1 to look at.
    analyst, one_storm = Analyst(), largest_season(storms=1)
    analyst.load(longest_name(0), largest_season(storms=MAX_LOSSES))
    analyst.load(longest_name(1), one_storm)
    analyst.do(f"USE {0:040}")
    for storm in range(MAX_LOSSES // 2):
        assert confirm(storm).startswith("OK")

    def names_for(loader):
        return map(longest_name, itertools.count(2 + loader, 5))

    # Four analysts load seasons at once. Any room that they leave goes to settlements first.
    with ThreadPoolExecutor(4) as pool:
        list(pool.map(lambda loader: Analyst().fill_server(one_storm, names_for(loader)), range(4)))
    settlements = map(confirm, range(MAX_LOSSES // 2, MAX_LOSSES))
    more_seasons = (Analyst().try_load(name, one_storm) for name in names_for(4))
    add_until_full(itertools.chain(settlements, more_seasons))

    analyst.do("STORMS")
    analyst.do(f"USE {1:040}")
    for command in [f"LIST {0:040}", f"EVENT {0:040}", "SCAN", "TRY 0", f"UNLOSS {1:040}"]:
        analyst.do(command)
    assert analyst.do(f"LOSS {0:040} {0:040} 0 20m") == [f"OK already had loss {0:040}"]

    for row in analyst.do("SEASONS")[1:-1]:
        analyst.do(f"DROP {row.split()[0]}")
    analyst.load(longest_name(0), one_storm)


with running_server(data="crowded", STET_MEMORY="320M"):
    run(check_full_server_still_works)

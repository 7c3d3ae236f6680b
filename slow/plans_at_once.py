#!/usr/bin/env -S python3 -B
"""Has many analysts plan at once on a full server. It keeps every core busy, so the gate leaves it out.

After `stet build`, run: PROGRAM=tmp/main PORT=7000 slow/plans_at_once.py
"""
import itertools
import sys
import time
from concurrent.futures import ThreadPoolExecutor
from pathlib import Path
from tempfile import TemporaryDirectory

sys.path.append(str(Path(__file__).parent.parent / "test"))
from costly_plans import big_season, gets_plan, load_costliest_seasons
from harness import Analyst, run, running_server


def check_plans_at_once():
    """Whatever is being planned on a full server, each analyst is answered, and so is a DROP."""
    loader, crowd = load_costliest_seasons(), [Analyst() for _ in range(12)]
    with ThreadPoolExecutor(len(crowd)) as pool:
        # There's room to begin several of these, but perhaps not to finish them all.
        list(pool.map(gets_plan, crowd, ["hard"] * len(crowd)))

        loader.fill_server(big_season(storms=1))
        assert all(pool.map(gets_plan, crowd, ["small"] * len(crowd)))
        for seasons in [["big"], ["hard"], ["big", "hard", "s0"]]:
            list(pool.map(gets_plan, crowd, itertools.cycle(seasons)))

        for analyst in crowd:
            analyst.do("USE small")
        planned = pool.map(gets_plan, crowd, ["hard"] * len(crowd))
        time.sleep(1)
        loader.do("DROP booked")
        list(planned)
    for analyst in crowd:
        analyst.do("COVER")


with TemporaryDirectory() as folder, running_server(data=f"{folder}/data", STET_MEMORY="320M"):
    run(check_plans_at_once)

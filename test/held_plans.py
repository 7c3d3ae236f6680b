#!/usr/bin/env -S python3 -B
"""Has many analysts hold the largest plans, on a built server that's short of memory."""
from costly_plans import big_season, gets_plan, hard_season, load_costliest_seasons
from harness import MAX_LOSSES, Analyst, run, running_server


def check_plans_on_full_server():
    loader = Analyst()
    loader.load("big", big_season(storms=MAX_LOSSES))
    loader.fill_server(big_season(storms=1))

    crowd = [Analyst() for _ in range(15)]
    planned = [gets_plan(analyst) for analyst in crowd]
    assert planned[0], planned
    for analyst in crowd:
        analyst.do("COVER")
    Analyst().do("DROP s0")


def check_plans_before_filling():
    """The plans come first, some with replies that aren't read, and losses take what room is left."""
    loader, crowd = load_costliest_seasons(), [Analyst() for _ in range(15)]
    for analyst in crowd[:3]:
        analyst.do("USE big")
        analyst.socket.sendall(b"PLAN\n")
        assert analyst.replies.readline().startswith("  storm")
    assert any([gets_plan(analyst) for analyst in crowd[3:]])
    loader.fill_server(big_season(storms=1))
    loader.do("DROP booked")

    # Plans that have ended leave their room to others.
    for analyst in crowd[3:]:
        analyst.do("USE small")
    for _ in range(4):
        assert gets_plan(loader)


def check_search_runs_out():
    """There's room to begin this plan, but not for its search."""
    analyst = Analyst()
    analyst.load("hard", hard_season())
    assert not gets_plan(analyst, "hard")
    analyst.do("COVER")


with running_server(data="tiny", STET_MEMORY="90M"):
    run(check_search_runs_out)

for check in [check_plans_on_full_server, check_plans_before_filling]:
    with running_server(data=check.__name__, STET_MEMORY="320M"):
        run(check)

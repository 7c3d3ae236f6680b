#!/usr/bin/env -S python3 -B
"""Has many analysts hold the largest plans, on a built server that's short of memory."""
import itertools
import random

from harness import HOURS, MAX_LOSSES, TRILLION, Analyst, add_until_full, run, running_server


def load(analyst, season, storms, layers=4):
    """Enters the most losses, with the longest names. Returns the reply that ends that."""
    reply = analyst.send(f"NEW {season} 1")[-1]
    if not reply.startswith("OK"):
        return reply
    for i in range(layers):
        analyst.do(f"LAYER l{i} {i}m {i + 1}m {TRILLION}")
    rows = "".join(f"{i:040} {i % storms:040} {i % HOURS} 20m\n" for i in range(MAX_LOSSES))
    return analyst.send(f"SUBMIT\n{rows}END")[-1]


def fill(analyst):
    add_until_full(load(analyst, f"s{i}", storms=1) for i in itertools.count())


def gets_plan(analyst, season="big"):
    """Returns False if it's refused for want of memory."""
    analyst.do(f"USE {season}")
    reply = analyst.send("PLAN")[-1]
    assert reply.startswith(("OK the plan recovers ", "ERR full: ")), reply
    return reply.startswith("OK")


def check_plans_on_full_server():
    loader = Analyst()
    assert load(loader, "big", storms=MAX_LOSSES).startswith("OK")
    fill(loader)

    crowd = [Analyst() for _ in range(15)]
    planned = [gets_plan(analyst) for analyst in crowd]
    assert planned[0], planned
    for analyst in crowd:
        analyst.do("COVER")
    Analyst().do("DROP s0")


def load_hard_season(loader):
    """Nearly every hour of each storm is worth trying."""
    rng = random.Random(1)
    loader.do("NEW hard 67")
    for i in range(4):
        loader.do(f"LAYER l{i} {i}k {i + 1}k {10 * (4 - i)}m")
    loader.submit((f"s{i}", 66 * j, rng.randrange(500, 3_000)) for i in range(375) for j in range(133))


def load_costliest_seasons():
    """Big is the costliest to plan, booked to drop, and hard to search."""
    loader = Analyst()
    for season in ["big", "booked"]:
        assert load(loader, season, storms=MAX_LOSSES, layers=16).startswith("OK")
    loader.do("PLAN")
    loader.do("BOOK booked")

    load_hard_season(loader)
    loader.do("NEW small 72")
    loader.do("LOSS a ida 1 1")
    return loader


def check_plans_before_filling():
    """The plans come first, some with replies that aren't read, and losses take what room is left."""
    loader, crowd = load_costliest_seasons(), [Analyst() for _ in range(15)]
    for analyst in crowd[:3]:
        analyst.do("USE big")
        analyst.socket.sendall(b"PLAN\n")
        assert analyst.replies.readline().startswith("  storm")
    assert any([gets_plan(analyst) for analyst in crowd[3:]])
    fill(loader)
    loader.do("DROP booked")

    # Plans that have ended leave their room to others.
    for analyst in crowd[3:]:
        analyst.do("USE small")
    for _ in range(4):
        assert gets_plan(loader)


def check_search_runs_out():
    """There's room to begin this plan, but not for its search."""
    analyst = Analyst()
    load_hard_season(analyst)
    assert not gets_plan(analyst, "hard")
    analyst.do("COVER")


if __name__ == "__main__":
    with running_server(data="tiny", STET_MEMORY="90M"):
        run(check_search_runs_out)

    for check in [check_plans_on_full_server, check_plans_before_filling]:
        with running_server(data=check.__name__, STET_MEMORY="320M"):
            run(check)

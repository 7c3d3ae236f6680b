#!/usr/bin/env -S python3 -B
"""Has many analysts hold the largest plans, on a built server that's short of memory."""
import itertools

from harness import HOURS, MAX_LOSSES, TRILLION, Analyst, add_until_full, run, running_server


def load(analyst, season, storms, layers=4):
    """Enters the most losses, with the longest names. Returns the reply that ends that."""
    reply = analyst.send(f"NEW {season} 1")[-1]
    if not reply.startswith("OK"):
        return reply
    for i in range(layers):
        analyst.do(f"LAYER l{i} {i}m {i + 1}m {TRILLION}")
    rows = "".join(f"{i:040} {i % storms:040} {i % HOURS} 20m\n" for i in range(MAX_LOSSES))
    return analyst.send(f"SUBMIT\n{rows}END")[-1]


def fill(analyst):
    add_until_full(load(analyst, f"s{i}", storms=1) for i in itertools.count())


def gets_plan(analyst):
    """Returns False if it's refused for want of memory."""
    analyst.do("USE big")
    reply = analyst.send("PLAN")[-1]
    assert reply.startswith(("OK the plan recovers ", "ERR full: ")), reply
    return reply.startswith("OK")


def check_plans_on_full_server():
    loader = Analyst()
    assert load(loader, "big", storms=MAX_LOSSES).startswith("OK")
    fill(loader)

    crowd = [Analyst() for _ in range(15)]
    planned = [gets_plan(analyst) for analyst in crowd]
    assert planned[0], planned
    for analyst in crowd:
        analyst.do("COVER")
    Analyst().do("DROP s0")


with running_server(STET_MEMORY="320M"):
    run(check_plans_on_full_server)

#!/usr/bin/env -S python3 -B
"""Plans and books ordinary seasons, and the largest ones, on the built server."""
import itertools
import math
import random
import time
from concurrent.futures import ThreadPoolExecutor

from harness import HOURS, MAX_LOSSES, NO_ROOM, TRILLION, Analyst, Season
from harness import largest_season, many_losses, run, running_server, season_names


def ordinary_storm(rng, shape):
    """Two hundred hourly losses, of roughly 200,000 each."""
    size, peak, width = rng.lognormvariate(12, 0.4), rng.uniform(30, 170), rng.uniform(15, 60)
    shapes = [
        lambda hour: rng.uniform(0, 2),
        lambda hour: rng.lognormvariate(-0.7, 1.2),
        lambda hour: 2 * math.exp(-(((hour - peak) / width) ** 2)) * rng.uniform(0.5, 1.5),
        lambda hour: 1.05 + math.sin(2 * hour / width + peak),
    ]
    return [1 + int(size * shapes[shape](hour)) for hour in range(200)]


def check_ordinary_seasons():
    """Each yearly limit is near what its layer would pay without one, which is the hardest kind."""
    analyst, rng, gains = Analyst(), random.Random(1), 0
    for hours, shape, _ in itertools.product([6, 24, 48, 72, 96, 168], range(4), range(5)):
        losses = [
            (f"s{storm}", 400 * storm + hour, amount)
            for storm in range(20)
            for hour, amount in enumerate(ordinary_storm(rng, shape))
        ]
        step = int(hours * rng.uniform(15_000, 50_000))
        bands = list(itertools.pairwise(step * n for n in [1, 2, 4, 7, 11]))
        analyst.load("ordinary", Season(hours, [(*band, TRILLION) for band in bands], losses))
        payments = analyst.do("PLAN")[-3].replace(",", "").split()[2:6]
        for i, (threshold, ceiling) in enumerate(bands):
            analyst.do(f"UNLAYER {i:040}")
            analyst.do(f"LAYER l{i} {threshold} {ceiling} {int(float(payments[i]) * rng.uniform(0.7, 1.15))}")

        plan = analyst.do("PLAN")
        assert plan[-1].endswith("(the best)"), (hours, shape, plan[-1])
        assert analyst.do("PLAN") == plan
        gains += ", 0.00 more" not in plan[-1]
        analyst.do("DROP ordinary")
    assert gains > 60, gains


def check_late_losses():
    """Each storm's own best wastes the low layer, and it has one more loss months later."""
    analyst = Analyst()
    for storms, further_layers, late in [(20, 4, 1_000), (20, 4, 0), (30, 2, 1_000), (50, 0, 1_000), (1_000, 4, 1_000)]:
        layers = [("10m", "30m", f"{25 * storms}m"), ("30m", "60m", f"{10 * storms}m")]
        layers += [(f"{60 + 10 * i}m", f"{70 + 10 * i}m", "10m") for i in range(further_layers)]
        losses = [(100, "15m"), (150, "15m"), (200, "30m"), (8000, late)]
        analyst.load("late", Season(72, layers, [(f"s{i}", *loss) for i in range(storms) for loss in losses]))
        outcome = f"recovers {storms * 35_000_000:,}.00 and retains {storms * (25_000_000 + late):,}.00"
        verdict = analyst.do("PLAN")[-1]
        assert verdict.startswith(f"OK the plan {outcome}, ") and verdict.endswith("(the best)"), verdict
        assert storms != 20 or ", 80,000,000.00 more than storm by storm " in verdict, verdict
        analyst.do("DROP late")


MOST_OUTCOME = "the plan recovers 800,000,000,000.00 and retains 200,000,000,000.00"


def check_most_storms():
    analyst = Analyst()
    analyst.load("most", largest_season(storms=MAX_LOSSES, hours=72))
    plan = analyst.do("PLAN")
    assert len(plan) == 2 * MAX_LOSSES + 4
    assert plan[-1] == f"OK {MOST_OUTCOME}, 0.00 more than storm by storm (the best)"
    assert analyst.do("BOOK most") == [f"OK booked 50,000 storms: {MOST_OUTCOME}"]


def check_after_kill():
    analyst = Analyst()
    analyst.do("USE most")
    assert " and 0.00 open, " in analyst.do("STORMS")[-1]
    assert analyst.do("COVER")[-1] == "OK 15,200,000,000,000.00 of cover is left"


def check_longest_search():
    """The search improves on storm by storm, with as many windows as there can be."""
    analyst = Analyst()
    layers = [(0, 1, "1m"), ("10m", "30m", "40m"), ("30m", "60m", "30m")]
    losses = [("ida", 0, "15m"), ("ida", 2, "15m"), ("ida", 4, "30m"), ("zoe", 9, "30m")]
    analyst.load("longest", Season(3, layers, losses + [(f"s{i}", 99, 1) for i in range(MAX_LOSSES - 4)]))
    assert analyst.do("PLAN")[-1].endswith(", 14,999,999.00 more than storm by storm (the best)")


def check_largest_amounts():
    """The search's sums don't overflow, and it has to work: each storm's own best wastes the low layer."""
    analyst = Analyst()
    layers = [("1b", "3b", "400b"), ("3b", "6b", TRILLION), ("990b", "1000b", TRILLION)]
    losses = [(f"s{i}", hour, amount) for i in range(200) for hour, amount in [(0, "1.5b"), (2, "1.5b"), (4, "3b")]]
    losses += [("vast", 9, TRILLION)] * (MAX_LOSSES - len(losses))
    analyst.load("largest", Season(3, layers, losses))
    verdict = analyst.do("PLAN")[-1]
    assert verdict.startswith("OK the plan recovers 713,000,000,000.00 ") and verdict.endswith("(the best)"), verdict


def check_hard_season():
    """Year-long storms use up the search, which ends soon after their EVENTs would, and holds nobody up."""
    analyst, colleague, rng = Analyst(), Analyst(), random.Random(1)
    storms = [f"s{i}" for i in range(10)]
    losses = [(storm, rng.randrange(HOURS), int(rng.lognormvariate(10, 1.2))) for storm in storms for _ in range(5_000)]
    step = sum(amount for _, _, amount in losses) // len(storms) * 168 // HOURS // 8
    layers = [(i * step, (i + 1) * step, int(step * len(storms) * HOURS / 168 * 0.85 * (1 - i / 16))) for i in range(16)]
    analyst.load("hard", Season(168, layers, losses))
    colleague.load("easy", Season(72, [(0, 10, 10)], [("ida", 0, 5)]))

    began, answers = time.monotonic(), 0
    with ThreadPoolExecutor(1) as pool:
        planning = pool.submit(analyst.do, "PLAN")
        while not planning.done():
            colleague.do("EVENT ida")
            answers += 1
            time.sleep(0.005)
    assert time.monotonic() - began < 15 and answers > 20, answers
    verdict = planning.result()[-1]
    assert " (the best found; the search was cut short, and none can recover over " in verdict, verdict
    analyst.do("BOOK hard")


def check_lone_storm():
    """EVENT finishes on this storm, where the search for a whole season wouldn't."""
    analyst = Analyst()
    layers = [(i * 2_000_000, (i + 1) * 2_000_000, 617_625 * (16 - i)) for i in range(16)]
    analyst.load("lone", Season(1600, layers, (("ida", h, int(10_000 * (1.05 + math.sin(h / 600)))) for h in range(HOURS))))
    verdict = analyst.do("PLAN")[-1]
    assert verdict.startswith("OK the plan recovers 82,606,567.00 ") and verdict.endswith("(the best)"), verdict


def check_full_server():
    """A full server can still plan the largest season, and books it once there's room."""
    analyst, loader = Analyst(), Analyst()
    analyst.load("most", largest_season(storms=MAX_LOSSES, hours=72))
    names = season_names()
    loader.fill_server(Season(72, [], many_losses(["ida"], 1)), names)
    analyst.do("PLAN")
    loader.fill_server(Season(72, [], many_losses(["ida"], 1, count=1_000)), names)
    assert analyst.send("BOOK most") == [NO_ROOM]

    for row in loader.do("SEASONS")[2:-1]:
        loader.do(f"DROP {row.split()[0]}")
    assert analyst.do("BOOK most") == [f"OK booked 50,000 storms: {MOST_OUTCOME}"]
    analyst.do("DROP most")


with running_server():
    run(check_ordinary_seasons, check_late_losses, check_longest_search, check_largest_amounts)
    run(check_hard_season, check_lone_storm, check_most_storms)

with running_server():
    run(check_after_kill)

with running_server(data="small", STET_MEMORY="320M"):
    run(check_full_server)

"""What test/held_plans.py and slow/plans_at_once.py share: the seasons whose plans take the most memory."""
import random

from harness import MAX_LOSSES, Analyst, Season, largest_season


def short_layer_name(number):
    return f"l{number}"


def big_season(storms, layers=4):
    return largest_season(storms, layers=layers, layer_name=short_layer_name)


def hard_season():
    """Nearly every hour of each storm is worth trying."""
    rng = random.Random(1)
    layers = [(f"{i}k", f"{i + 1}k", f"{10 * (4 - i)}m") for i in range(4)]
    losses = [(f"s{i}", 66 * j, rng.randrange(500, 3_000)) for i in range(375) for j in range(133)]
    return Season(67, layers, losses, short_layer_name)


def load_costliest_seasons():
    """Big is the costliest to plan, booked to drop, and hard to search."""
    loader, season = Analyst(), big_season(storms=MAX_LOSSES, layers=16)
    loader.load("big", season)
    loader.load("booked", season)
    loader.do("PLAN")
    loader.do("BOOK booked")

    loader.load("hard", hard_season())
    loader.do("NEW small 72")
    loader.do("LOSS a ida 1 1")
    return loader


def gets_plan(analyst, season="big"):
    """Returns False if it's refused for want of memory."""
    analyst.do(f"USE {season}")
    reply = analyst.send("PLAN")[-1]
    assert reply.startswith(("OK the plan recovers ", "ERR full: ")), reply
    return reply.startswith("OK")

#!/usr/bin/env -S python3 -B
"""Runs the built server on real sockets."""
import itertools
import math
import random
from concurrent.futures import ThreadPoolExecutor
from contextlib import suppress

from harness import HOURS, MAX_LOSSES, NO_ROOM, TRILLION, Analyst, Season
from harness import batch_of, longest_name, many_losses, run, running_server


def check_largest_storm():
    """The most losses, of the largest amount, through the most layers and windows."""
    analyst = Analyst()
    analyst.do("NEW largest 1")
    for i in range(16):
        analyst.do(f"LAYER {i:040} {i * 60}b {(i + 1) * 60}b {TRILLION}")
    assert analyst.send("LAYER extra 990b 999b 1")[-1].startswith("ERR full")

    analyst.submit(many_losses(["ida"], TRILLION))
    assert analyst.send("LOSS extra ida 0 1")[-1].startswith("ERR full")
    again_and_extra = f"SUBMIT\n{0:040} ida 0 {TRILLION}\nextra ida 0 1\nEND"
    assert analyst.send(again_and_extra) == [f"ERR full: row 2: a season can have {MAX_LOSSES} losses"]
    assert len(analyst.do("LIST ida")) == MAX_LOSSES + 2

    outcome = f"recovers {16 * TRILLION:,}.00 and retains {(MAX_LOSSES - 16) * TRILLION:,}.00"
    assert analyst.do("EVENT ida")[-1] == f"OK choice 1 {outcome} (the best)"
    analyst.do("SCAN")
    every_hour = " ".join(map(str, range(HOURS)))
    assert len(analyst.do(f"TRY {every_hour}")) == HOURS + 5

    colleague = Analyst()
    colleague.do("USE largest")
    colleague.do(f"UNLOSS {0:040}")
    for command in [f"TRY {every_hour}", "SCAN", "CHOICES"]:
        assert analyst.do(command)[-2] == "  stale: these figures are out of date"
    assert colleague.send(f"LOSS {0:040} IDA 0 {TRILLION}")[-1].startswith("ERR exists")
    colleague.do(f"LOSS {0:040} ida 0 {TRILLION}")
    assert analyst.do("CONFIRM 2 ida") == [f"OK confirmed ida: choice 2 {outcome}"]


def check_most_storms():
    analyst = Analyst()
    analyst.do("NEW scattered 72")
    assert analyst.send(batch_of(many_losses(["ida"], 1, count=MAX_LOSSES + 1)))[-1].startswith("ERR full")

    analyst.submit(many_losses([longest_name(i) for i in range(MAX_LOSSES)], 1))
    assert len(analyst.do("STORMS")) == MAX_LOSSES + 2
    analyst.do("DROP scattered")


def check_hard_search():
    """Year-long storms whose layers all run out at about the same rate can use up the search."""
    analyst, rng, cut_short = Analyst(), random.Random(1), 0
    for hours in [24, 168, 1500]:
        analyst.do(f"NEW hard {hours}")
        losses = [("ida", rng.randrange(HOURS), int(rng.lognormvariate(10, 1.2))) for _ in range(5_000)]
        analyst.submit(losses)
        step = sum(amount for _, _, amount in losses) * hours // HOURS // 8
        for i in range(16):
            yearly_limit = int(step * HOURS / hours * 0.85 * (1 - i / 16))
            analyst.do(f"LAYER l{i} {i * step} {(i + 1) * step} {yearly_limit}")
        cut_short += "cut short" in analyst.do("EVENT ida")[-1]
        analyst.do("DROP hard")
    assert cut_short > 0


def search_surging_storm(hours, pace, layers, height, percent):
    """Returns the verdict on a storm that swells and fades all year, with a loss in every hour.

    The layers reach `height` for each hour of a window, and last for `percent` of the year at most.
    """
    analyst = Analyst()
    analyst.do(f"NEW surge {hours}")
    analyst.submit(("ida", hour, int(10_000 * (1.05 + math.sin(hour / pace)))) for hour in range(HOURS))
    step = hours * height // layers
    for i in range(layers):
        yearly_limit = step * HOURS // hours * percent * (layers - i) // layers // 100
        analyst.do(f"LAYER l{i} {i * step} {(i + 1) * step} {yearly_limit}")
    verdict = analyst.do("EVENT ida")[-1]
    analyst.do("DROP surge")
    return verdict


def check_few_windows():
    """With room for only a few windows, the search has quota enough to finish."""
    verdict = search_surging_storm(hours=1600, pace=600, layers=16, height=20_000, percent=90)
    assert verdict.startswith("OK choice 1 recovers 82,606,567.00 "), verdict
    assert verdict.endswith("(the best)"), verdict

    shapes = itertools.product([1600, 1750], [500, 550, 600], [8, 12, 16], [20_000, 30_000], [70, 90])
    cut_short = [shape for shape in shapes if not search_surging_storm(*shape).endswith("(the best)")]
    assert not cut_short, cut_short


def check_crowd():
    """Forty analysts each confirm a storm that's owed 10, against cover of 95."""
    owner = Analyst()
    owner.do("NEW crowd 72")
    owner.do("LAYER only 0 10 95")
    owner.submit((f"storm-{i}", i, 12) for i in range(40))

    def confirm(i):
        analyst = Analyst()
        analyst.do("USE crowd")
        while True:
            analyst.do(f"EVENT storm-{i}")
            if not analyst.send("CONFIRM 1")[-1].startswith("ERR stale"):
                return

    with ThreadPoolExecutor(40) as pool:
        list(pool.map(confirm, range(40)))
    totals = "OK 95.00 recovered, 385.00 retained and 0.00 open, of 480.00 entered"
    assert owner.do("STORMS")[-1] == totals


def check_web_page_runs_nothing():
    page = Analyst()
    page.socket.sendall(b"POST / HTTP/1.1\r\nHost: a\r\n\r\nDROP crowd\n")
    with suppress(ConnectionResetError):
        page.replies.read()
    Analyst().do("USE crowd")


def check_after_kill():
    analyst = Analyst()
    analyst.do("USE largest")
    assert len(analyst.do("REPORT ida")) == HOURS + 4
    assert analyst.do("COVER")[-1] == "OK 0.00 of cover is left"


def check_drop_when_full():
    """Once the server takes no more losses, dropping a season makes room."""
    analyst = Analyst()
    analyst.fill_server(Season(72, [], many_losses(["ida"], 1)))
    analyst.do("DROP s0")


def check_loading_at_once():
    """Six analysts each send a batch at once, again and again, until they're told that there's no room."""
    analysts, losses = 6, MAX_LOSSES
    batch = batch_of(many_losses([longest_name(0)], 1))
    crowd = [Analyst() for _ in range(analysts)]
    seasons, entered = itertools.count(), 0
    with ThreadPoolExecutor(analysts) as pool:
        while True:
            started = [analyst.send(f"NEW {next(seasons):040} 72")[-1] for analyst in crowd]
            if NO_ROOM in started:
                break
            replies = list(pool.map(lambda analyst: analyst.send(batch)[-1], crowd))
            saved = replies.count(f"OK entered {losses:,} losses, and already had 0")
            assert saved + replies.count(NO_ROOM) == analysts, replies
            if saved == 0:
                break
            entered += saved * losses

    # A lone analyst can enter 400,000 of these, and a crowd mustn't be turned away at under half that.
    assert entered >= 200_000, entered


with running_server():
    run(check_largest_storm, check_most_storms, check_hard_search, check_few_windows)
    run(check_crowd, check_web_page_runs_nothing)

with running_server() as restarted:
    run(check_after_kill)
    restarted.terminate()
    assert restarted.wait(10) == 0

with running_server(data="small", STET_MEMORY="320M"):
    run(check_drop_when_full)

with running_server(data="rushed", STET_MEMORY="220M"):
    run(check_loading_at_once)

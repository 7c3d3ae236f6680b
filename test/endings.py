#!/usr/bin/env -S python3 -B
"""Ends scripts in the middle, by closing just the sending side of a real socket."""
import socket

from harness import Analyst, run, running_server

USING = "OK using season gulf, with 72-hour events"
CUT_LINE = "ERR closing: the last line had no line ending, so it wasn't carried out"
CUT_BATCH = "ERR closing: the batch had no complete END line, so none of it was entered"


def replies_to(script, keep_open=False):
    """Returns all that the server sends before it closes the connection."""
    client = Analyst()
    with client.socket, client.replies:
        client.socket.sendall(script.encode())
        if not keep_open:
            client.socket.shutdown(socket.SHUT_WR)
        return client.replies.read().splitlines()


def check_unfinished_scripts():
    analyst = Analyst()
    analyst.do("NEW gulf 72")
    batch = "USE gulf\nSUBMIT\nq ida 1 1\n"
    assert replies_to(f"{batch}END") == [USING, CUT_BATCH]
    assert replies_to(batch) == [USING, CUT_BATCH]
    assert replies_to("USE gulf\nLOSS q ida 1 15") == [USING, CUT_LINE]
    assert replies_to(f"{batch}QUIT\n", keep_open=True) == [USING, CUT_BATCH]
    assert analyst.do("STORMS")[-1].endswith(" of 0.00 entered")

    assert replies_to(f"{batch}END\n") == [USING, "OK entered 1 loss, and already had 0"]


def check_every_cut():
    """Wherever a script is cut, each whole command is carried out, and anything else gets one ERR."""
    # Each step has its lines, its reply and the amount that it enters.
    steps = [
        ("USE gulf\n", USING, 0),
        ("LOSS a ida 1 15\r\n", "OK entered loss a", 15),
        (" SUBMIT\nb ida 2 200\n\nquit ida 3 3000\r\nEND\r\n", "OK entered 2 losses, and already had 0", 3200),
        ("SPREAD c ida 4 5 40000\n", "OK entered 2 losses, and already had 0", 40_000),
        ("SUBMIT\nd ida 9\nEND\n", "ERR usage: row 1: reference storm hour amount", 0),
        ("QUIT\n", "OK goodbye", 0),
    ]
    analyst = Analyst()
    for done, (lines, _, _) in enumerate(steps):
        for size in range(len(lines)):
            analyst.do("NEW gulf 72")
            rest = lines[:size]
            script = "".join(step[0] for step in steps[:done]) + rest
            last = [CUT_BATCH] if "\n" in rest else [CUT_LINE] if rest.strip() else []
            assert replies_to(script) == [step[1] for step in steps[:done]] + last, script
            entered = sum(step[2] for step in steps[:done])
            assert analyst.do("STORMS")[-1].endswith(f" of {entered:,}.00 entered"), script
            analyst.do("DROP gulf")


with running_server():
    run(check_every_cut, check_unfinished_scripts)

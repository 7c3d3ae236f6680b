#!/usr/bin/env -S python3 -B
"""Ends scripts in the middle, by closing just the sending side of a real socket."""
import socket

from harness import Analyst, run, running_server

USING = "OK using season gulf, with 72-hour events"
CUT_LINE = "ERR closing: the last line had no line ending, so it wasn't carried out"
CUT_BATCH = "ERR closing: the batch had no complete END line, so none of it was entered"


def replies_to(script, keep_open=False):
    """Returns all that the server sends before it closes the connection."""
    client = Analyst()
    with client.socket, client.replies:
        client.socket.sendall(script.encode())
        if not keep_open:
            client.socket.shutdown(socket.SHUT_WR)
        return client.replies.read().splitlines()


def check_unfinished_scripts():
    analyst = Analyst()
    analyst.do("NEW gulf 72")
    batch = "USE gulf\nSUBMIT\nq ida 1 1\n"
    assert replies_to(f"{batch}END") == [USING, CUT_BATCH]
    assert replies_to(batch) == [USING, CUT_BATCH]
    assert replies_to("USE gulf\nLOSS q ida 1 15") == [USING, CUT_LINE]
    assert replies_to(f"{batch}QUIT\n", keep_open=True) == [USING, CUT_BATCH]
    assert analyst.do("STORMS")[-1].endswith(" of 0.00 entered")

    assert replies_to(f"{batch}END\n") == [USING, "OK entered 1 loss, and already had 0"]


with running_server():
    run(check_unfinished_scripts)

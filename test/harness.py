"""What the scripts share. The test runner sets PROGRAM and PORT."""
import itertools
import os
import socket
import subprocess
import time
from contextlib import contextmanager

PORT = int(os.environ["PORT"])
HOURS = 8784
MAX_LOSSES = 50_000
TRILLION = 10**12
NO_ROOM = "ERR full: the server is short of memory, so DROP a season first"


@contextmanager
def running_server(data="data", **settings):
    command = [os.environ["PROGRAM"], "--port", str(PORT), "--data", data]
    server = subprocess.Popen(command, stdout=subprocess.PIPE, env=os.environ | settings)
    try:
        assert server.stdout.readline().startswith(b"listening on")
        yield server
    finally:
        server.kill()
        server.wait()


def longest_name(number):
    return f"{number:040}"


def many_losses(storms, amount, count=MAX_LOSSES):
    """Each loss is a storm, an hour and an amount. These go round the storms, and round the year."""
    return [(storms[i % len(storms)], i % HOURS, amount) for i in range(count)]


def batch_of(losses):
    """Returns the lines that submit these losses, with the longest references."""
    rows = "".join(f"{longest_name(i)} {storm} {hour} {amount}\n" for i, (storm, hour, amount) in enumerate(losses))
    return f"SUBMIT\n{rows}END"


class Season:
    """What to enter in a new season. Each layer is a threshold, a ceiling and a yearly limit."""

    def __init__(self, hours, layers, losses, layer_name=longest_name):
        self.hours = hours
        self.layer_commands = [
            f"LAYER {layer_name(i)} {threshold} {ceiling} {yearly_limit}"
            for i, (threshold, ceiling, yearly_limit) in enumerate(layers)
        ]
        self.batch = batch_of(losses)


def largest_season(storms, hours=1, layers=16, layer_name=longest_name):
    """The most losses, with the longest names. Every layer pays for each of them."""
    stack = [(f"{i}m", f"{i + 1}m", TRILLION) for i in range(layers)]
    return Season(hours, stack, many_losses([longest_name(i) for i in range(storms)], "20m"), layer_name)


class Analyst:
    def __init__(self):
        self.socket = socket.create_connection(("127.0.0.1", PORT), timeout=120)
        self.replies = self.socket.makefile()

    def send(self, command):
        """Returns the lines of the reply."""
        self.socket.sendall(f"{command}\n".encode())
        lines = [self.replies.readline().rstrip("\n")]
        while lines[-1].startswith(" "):
            lines.append(self.replies.readline().rstrip("\n"))
        return lines

    def do(self, command):
        lines = self.send(command)
        assert lines[-1].startswith("OK"), (command[:80], lines[-1])
        return lines

    def submit(self, losses):
        self.do(batch_of(losses))

    def try_load(self, name, season):
        """Returns the reply to the season's batch, or to NEW if that's refused."""
        reply = self.send(f"NEW {name} {season.hours}")[-1]
        if not reply.startswith("OK"):
            return reply
        for command in season.layer_commands:
            self.do(command)
        return self.send(season.batch)[-1]

    def load(self, name, season):
        reply = self.try_load(name, season)
        assert reply.startswith("OK"), (name, reply)

    def fill_server(self, season, names=None):
        """Loads copies of the season, as s0, s1 and so on by default, until there's no room."""
        add_until_full(self.try_load(name, season) for name in names or season_names())


def season_names():
    return (f"s{i}" for i in itertools.count())


def add_until_full(replies):
    """Each reply is to a change that adds something. The first that isn't OK has to say why."""
    refusal = next(reply for reply in replies if not reply.startswith("OK"))
    assert refusal == NO_ROOM, refusal


def run(*checks):
    for check in checks:
        began = time.monotonic()
        check()
        print(f"{check.__name__}: {time.monotonic() - began:.1f} s", flush=True)

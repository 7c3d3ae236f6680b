"""What the scripts share. The test runner sets PROGRAM and PORT."""
import os
import socket
import subprocess
import time
from contextlib import contextmanager

PORT = int(os.environ["PORT"])
HOURS = 8784
MAX_LOSSES = 50_000
TRILLION = 10**12
NO_ROOM = "ERR full: the server is short of memory, so DROP a season first"


@contextmanager
def running_server(data="data", **settings):
    command = [os.environ["PROGRAM"], "--port", str(PORT), "--data", data]
    server = subprocess.Popen(command, stdout=subprocess.PIPE, env=os.environ | settings)
    try:
        assert server.stdout.readline().startswith(b"listening on")
        yield server
    finally:
        server.kill()
        server.wait()


class Analyst:
    def __init__(self):
        self.socket = socket.create_connection(("127.0.0.1", PORT), timeout=120)
        self.replies = self.socket.makefile()

    def send(self, command):
        """Returns the lines of the reply."""
        self.socket.sendall(f"{command}\n".encode())
        lines = [self.replies.readline().rstrip("\n")]
        while lines[-1].startswith(" "):
            lines.append(self.replies.readline().rstrip("\n"))
        return lines

    def do(self, command):
        lines = self.send(command)
        assert lines[-1].startswith("OK"), (command[:80], lines[-1])
        return lines

    def submit(self, losses):
        """Each loss is a storm, an hour and an amount."""
        rows = "".join(f"{i:040} {storm} {hour} {amount}\n" for i, (storm, hour, amount) in enumerate(losses))
        self.do(f"SUBMIT\n{rows}END")


def add_until_full(replies):
    """Each reply is to a change that adds something. The first that isn't OK has to say why."""
    refusal = next(reply for reply in replies if not reply.startswith("OK"))
    assert refusal == NO_ROOM, refusal


def run(*checks):
    for check in checks:
        began = time.monotonic()
        check()
        print(f"{check.__name__}: {time.monotonic() - began:.1f} s", flush=True)

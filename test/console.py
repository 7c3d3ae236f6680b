#!/usr/bin/env python3
"""Runs the built server on real sockets. The test runner sets PROGRAM and PORT."""
import os
import socket
import subprocess
from contextlib import contextmanager

PORT = int(os.environ["PORT"])


@contextmanager
def running_server():
    server = subprocess.Popen([os.environ["PROGRAM"], "--port", str(PORT)], stdout=subprocess.PIPE)
    try:
        assert server.stdout.readline().startswith(b"listening on")
        yield server
    finally:
        server.kill()
        server.wait()


class Analyst:
    def __init__(self):
        self.socket = socket.create_connection(("127.0.0.1", PORT), timeout=120)
        self.replies = self.socket.makefile()

    def send(self, command):
        """Returns the lines of the reply."""
        self.socket.sendall(f"{command}\n".encode())
        lines = [self.replies.readline().rstrip("\n")]
        while lines[-1].startswith(" "):
            lines.append(self.replies.readline().rstrip("\n"))
        return lines

    def do(self, command):
        lines = self.send(command)
        assert lines[-1].startswith("OK"), (command[:80], lines[-1])
        return lines


def check_restart():
    with running_server():
        Analyst().do("NEW gulf 72")

    with running_server() as server:
        Analyst().do("USE gulf")
        server.terminate()
        assert server.wait(10) == 0


check_restart()

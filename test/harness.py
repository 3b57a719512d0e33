"""What the scripts share: a way to run the built program, a client for it, and some bodies to send."""
import json
import os
import socket
import subprocess
import time
from concurrent.futures import ThreadPoolExecutor
from contextlib import contextmanager, suppress
from select import select

PORT = int(os.environ["PORT"])
CONTRACTORS = [f"contractor{n}" for n in range(501)]
LIMIT_REACHED = (409, {"error": "limit_reached"})
PASSES = {"area": 1, "r_before": 100, "r_after": 600}  # An inspection that pays a `roof` in full.


def token(name):
    return name.ljust(16, "-")


def server(folder, name_size=0):
    """Runs the program for the office, an inspector and CONTRACTORS. Names but the office's are padded."""
    others = [f"{name.ljust(name_size, '_')}:{token(name)}" for name in ["inspector"] + CONTRACTORS]
    return program(folder, ",".join([f"office:{token('office')}"] + others))


@contextmanager
def program(folder, tokens):
    """Runs the program on a data folder, and ends it with SIGKILL."""
    env = dict(os.environ, DATA=folder, TOKENS=tokens)
    with open("log", "ab") as log:
        process = subprocess.Popen([os.environ["PROGRAM"]], env=env, stdout=subprocess.PIPE, stderr=log)
    try:
        assert b"ready" in process.stdout.readline(), open("log").read()[-2000:]
        yield
    finally:
        process.kill()
        process.wait()


class Connection:
    def __init__(self):
        self.socket = socket.create_connection(("127.0.0.1", PORT), timeout=60)
        self.replies = self.socket.makefile("rb")

    def send(self, name, route, body=None):
        sent = "" if body is None else json.dumps(body)
        self.socket.sendall(
            f"{route} HTTP/1.1\r\nhost: 127.0.0.1\r\nauthorization: Bearer {token(name)}\r\n"
            f"content-length: {len(sent)}\r\n\r\n{sent}".encode()
        )

    def call(self, name, route, body=None):
        self.send(name, route, body)
        status = int(self.replies.readline().split()[1])
        headers = dict(line.lower().split(b":", 1) for line in iter(self.replies.readline, b"\r\n"))
        return status, json.loads(self.replies.read(int(headers[b"content-length"])))


def call(name, route, body=None):
    started = time.monotonic()
    reply = Connection().call(name, route, body)
    print(f"{time.monotonic() - started:.3f} s: {reply[0]} {route}")
    return reply


def repeat(count, action, callers=50):
    """Runs action(connection, n) for each n below count, from several callers at once."""

    def share(first):
        connection = Connection()
        for n in range(first, count, callers):
            action(connection, n)

    with ThreadPoolExecutor(callers) as pool:
        list(pool.map(share, range(callers)))


def bytes_written(folder):
    total = 0
    for entry in os.scandir(folder):
        with suppress(FileNotFoundError):  # The store may rename a file at any time.
            total += entry.stat().st_size
    return total


def roof(n):
    """A claim for 1,100 cents, on a dwelling with the longest reference."""
    return {"dwelling": f"{n:032}", "element": "roof", **PASSES}


def kill_while_saving(folder, *request):
    """Kills the program as soon as it starts to save a large change. Returns whether it answered."""
    with server(folder):
        written = bytes_written(folder)
        connection = Connection()
        connection.send(*request)
        while bytes_written(folder) < written + 100_000 and not select([connection.socket], [], [], 0.001)[0]:
            pass
        return bool(select([connection.socket], [], [], 0)[0])

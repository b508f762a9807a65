"""Starts the built server and talks to it, for the scripts here. The test runner sets PROGRAM and
PORT."""
import contextlib
import os
import pathlib
import socket
import subprocess
import time

PORT = int(os.environ["PORT"])
TOKEN = "a-token-that-is-only-for-tests"
MAKERS = ["a" * 100, "b" * 100]
SAMPLE = pathlib.Path(__file__).resolve().parent.parent / "designs" / "lotus.txt"


@contextlib.contextmanager
def server(data):
    command = [os.environ["PROGRAM"], "--listen", f"127.0.0.1:{PORT}", "--data", data]
    members = [f"রিনা:{TOKEN}"] + [f"{maker}:{TOKEN}-{maker[0]}" for maker in MAKERS]
    environment = {**os.environ, "MEMBERS": ",".join(members)}
    process = subprocess.Popen(command, env=environment, stdout=subprocess.PIPE)
    try:
        assert process.stdout.readline().startswith(b"listening"), "the server didn't start"
        yield process
    finally:
        process.kill()
        process.wait()


class Client:
    def __init__(self):
        self.socket = socket.create_connection(("127.0.0.1", PORT), timeout=60)
        self.input = self.socket.makefile(encoding="utf-8")
        assert self.ask(f"HELLO {TOKEN}") == ["welcome রিনা"]

    def send(self, request):
        """Returns the first line of the reply, and the lines after it."""
        started = time.monotonic()
        self.socket.sendall(f"{request}\n".encode())
        head = self.input.readline().strip()
        count = int(head.split()[2]) if head.startswith("OK") else 0
        lines = [self.input.readline().strip() for _ in range(count)]
        if (seconds := time.monotonic() - started) > 0.25:
            print(f"{seconds:.2f} s: {request[:40]}")
        return head, lines

    def ask(self, request):
        head, lines = self.send(request)
        assert head.startswith("OK"), f"{request[:60]} gave {head}"
        return lines

    def expect_full(self, request, word):
        head, _ = self.send(request)
        assert head.startswith("ERR full") and word in head, f"{request[:60]} gave {head}"


def name(prefix, number):
    return f"{prefix}{number}".ljust(100, "x")


def border_of_dashes(points):
    """Returns a client whose quilt has 5,000 copies in one border. Each has this many points."""
    client = Client()
    dash = "MOTIF dash red" + " 0,0 2,0" * (points // 2)
    for request in ["CLOTH 5000 5000", "COLOR red #ff0000", dash]:
        client.ask(request)
    assert client.ask("BORDER edge dash 10 0 2")[-1].startswith("quilt copies=5000 ")
    return client


def assign_every_other(client, maker, first):
    client.ask(f"ASSIGN {maker} " + " ".join(str(i) for i in range(first, 5_001, 2)))

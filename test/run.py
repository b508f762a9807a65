#!/usr/bin/env python3
"""Runs the built server, for what a simulation can't show: real sockets, a real kill, and the
largest quilt that the limits allow."""
import socket
import xml.etree.ElementTree as xml

from harness import MAKERS, SAMPLE, Client, assign_every_other, border_of_dashes, name, server


def sample_with_many_watchers():
    with server("sample") as process:
        client = Client()
        for line in SAMPLE.read_text(encoding="utf-8").splitlines():
            client.ask(line)
        assert client.ask("FLAGS") == []
        xml.fromstring("\n".join(client.ask("PICTURE")))

        watchers = [Client() for _ in range(200)]
        for watcher in watchers:
            watcher.ask("WATCH")
        status = client.ask("MOVE petal 3 2 0,100")[-1]
        for watcher in watchers:
            assert watcher.input.readline().endswith(f" রিনা edit {status}\n")

        assert client.send("SHOW " + "x" * 70_000)[0] == "BYE that line is too long"
        process.terminate()
        assert process.wait(10) == 0
        assert watchers[0].input.readline() == "BYE the server is stopping\n"


def batch_that_ends_its_input():
    with server("batch"):
        client = Client()
        client.socket.sendall(b"COLOR red #ff0000\n" * 1_000)
        client.socket.shutdown(socket.SHUT_WR)
        assert client.input.read().splitlines()[::2] == [f"OK {i} 1" for i in range(1, 1_001)]


def most_names():
    with server("names"):
        client = Client()
        points = " ".join(f"{i % 2 * 2500},{i}" for i in range(2_000))
        for i in range(1_000):
            client.ask(f"COLOR {name('c', i)} #123456")
            client.ask(f"MOTIF {name('m', i)} {name('c', i)} {points}")
        for i in range(1_000):
            client.ask(f"BORDER {name('p', i)} {name('m', 0)} 10 10 10")
        client.expect_full("COLOR more #123456", "colors")
        client.expect_full(f"MOTIF more {name('c', 0)} 0,0 1,1", "motifs")
        client.expect_full(f"CORNERS more {name('m', 0)} 10", "placements")
        client.expect_full("CLOTH 5000 5000", "points")
        assert client.ask(f"MOVE {name('m', 0)} 1 1 5,5")[-1].endswith(" bare=4000")
        assert len(client.ask("DESIGN")) == 3_003


def most_copies_and_a_kill():
    queries = ["STATUS", "COPIES", "FLAGS", "THREAD", "MAKERS", "PICTURE"]
    with server("copies"):
        client = Client()
        client.ask("CLOTH 5000 5000")
        for i in range(25):
            client.ask(f"COLOR {name('c', i)} #123456")
            client.ask(f"{'DRAW' if i else 'MOTIF'} comb {name('c', i)} 0,{i} 2,{i}")
        client.ask("BORDER edge comb 10 0 2")
        client.ask("CLEARANCE 60")
        assert client.ask("MOVE 1 1 1 -2499,-2491")[-1].startswith("quilt copies=5000 ")
        client.expect_full("RING more comb 0,0 0 1 0", "copies")
        client.expect_full(f"DRAW comb {name('c', 0)} 0,0 1,1", "points")
        client.expect_full("CLEARANCE 100", "pairs")
        client.ask("ASSIGN রিনা" + " edge" * 13_000)
        client.ask("ASSIGN রিনা" + "".join(f" {1 + i % 9}-{5_000 - i // 9}" for i in range(9_300)))
        client.ask("SEW " + " ".join(str(i) for i in range(1, 5_001)))
        before = [client.send(query) for query in queries]

    with server("copies"):
        client = Client()
        assert [client.send(query) for query in queries] == before
        client.ask("UNPICK edge")
        client.ask("REMOVE PLACEMENT edge")


def most_stretches_a_slip_and_a_kill():
    def places_and_makers():
        return sorted(line.split(" ", 2)[2] for line in client.ask("COPIES"))

    with server("stretches"):
        client = border_of_dashes(points=2)
        for first, maker in enumerate(MAKERS, 1):
            assign_every_other(client, maker, first)
        before = places_and_makers()
        client.ask("MOVE dash 1 2 2500,0")
        client.ask("CLOTH 100 100")

    with server("stretches"):
        client = Client()
        assert client.ask("COPIES") == []
        client.ask("CLOTH 5000 5000")
        client.ask("MOVE dash 1 2 2,0")
        assert places_and_makers() == before


def largest_slides_and_a_kill():
    queries = ["STATUS", "DESIGN", "COPIES", "FLAGS", "MAKERS"]
    with server("slides"):
        client = border_of_dashes(points=50)
        assign_every_other(client, MAKERS[0], 1)
        before = [client.ask(query) for query in queries]
        client.ask("INSET edge 2499")

    with server("slides"):
        client = Client()
        client.ask("INSET edge 10")
        assert [client.ask(query) for query in queries] == before

        # Two rings of 360 would have over 100,000 pairs that clash, if both shrank to a point.
        client.ask("REMOVE PLACEMENT edge")
        client.ask("MOTIF spoke red 0,0 0,5")
        client.ask("RING inner spoke 2500,2500 1000 360 0")
        client.ask("RING outer spoke 2500,2500 2000 360 0")
        client.ask("RADIUS outer 2500")
        assert " overlap=64620 " in client.ask("RADIUS inner 0")[-1]
        client.expect_full("RADIUS outer 0", "pairs")


def worst_tangle():
    """Long diagonals that lie side by side are never ruled out by their bounds."""
    with server("tangle"):
        client = Client()
        client.ask("COLOR red #ff0000")
        client.ask("MOTIF zigzag red" + " -2000,-2000 2000,2000" * 1_000)
        for i in range(5):
            client.ask(f"RING r{i} zigzag {10 * i},0 0 1 0")
        client.expect_full("RING more zigzag 90,0 0 1 0", "tangled")
        client.ask("REMOVE PLACEMENT r0")


sample_with_many_watchers()
batch_that_ends_its_input()
most_names()
most_copies_and_a_kill()
most_stretches_a_slip_and_a_kill()
largest_slides_and_a_kill()
worst_tangle()

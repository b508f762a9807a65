#!/usr/bin/env python3
"""Runs the built server on the largest grounds that the limits allow."""
import time
import xml.etree.ElementTree as xml

from harness import SAMPLE, Client, name, server

WHITE = name("white", 0)
WHOLE_CLOTH = f"GROUND field {WHITE} -2500,-2500 2500,2500 2"


def largest_cloth():
    client = Client()
    client.ask("CLOTH 5000 5000")
    client.ask(f"COLOR {WHITE} #ffffff")
    return client


def sample_is_quick():
    with server("sample"):
        client = Client()
        for line in SAMPLE.read_text(encoding="utf-8").splitlines():
            client.ask(line)
        client.ask("COLOR white #ffffff")
        client.ask("GROUND field white -600,-750 600,750 3")
        started = time.monotonic()
        client.ask("MOVE petal 3 2 0,100")
        assert time.monotonic() - started < 1
        xml.fromstring("\n".join(client.ask("PICTURE")))

        # Only sewn rows are checked for clashes, so this checks that all of them were cut clear.
        client.ask("SEW field")
        assert client.ask("FLAGS") == []


def most_rows():
    with server("rows"):
        client = largest_cloth()
        client.ask(f"GROUND left {WHITE} -2500,-2500 -1,2500 2")
        client.expect_full(f"GROUND right {WHITE} 0,-2500 2500,2498 2", "copies")
        client.ask(f"GROUND right {WHITE} 0,-2500 2500,2496 2")
        assert client.ask("SEW 1-5000")[0] == "marked 5000"
        assert client.ask("FLAGS") == []
        assert client.ask("UNPICK 2-4999")[0] == "marked 4998"


def most_strokes_and_a_kill():
    queries = ["STATUS", "COPIES", "SHOW 2000", "FLAGS", "THREAD", "MAKERS", "PICTURE"]
    with server("strokes"):
        client = largest_cloth()
        client.ask(f"MOTIF post {WHITE} 0,-2500 0,2500")
        for i in range(48):
            client.ask(f"RING r{i} post {100 * i - 2400},0 0 1 0")
        client.ask(WHOLE_CLOTH)
        client.expect_full("RING more post 2450,0 0 1 0", "points")
        client.ask("RADIUS r0 2500")
        client.ask("RADIUS r0 0")

        # These are far over the limit, in the rows and then in a motif's copies.
        teeth = "".join(f" {20 * i},{(-1) ** i * 2500}" for i in range(5))
        client.expect_full(f"DRAW post {WHITE}{teeth}", "points")
        client.ask(f"MOTIF dot {WHITE}" + " 0,0" * 2_000)
        client.expect_full("BORDER edge dot 0 0 9", "points")

        client.ask("SEW field")
        client.expect_full("CLEARANCE 4", "pairs")
        client.ask("UNPICK 49-1000")
        client.ask("CLEARANCE 4")
        before = [client.send(query) for query in queries]

    with server("strokes"):
        client = Client()
        assert [client.send(query) for query in queries] == before
        client.ask("UNPICK field")
        client.ask("REMOVE PLACEMENT field")


def worst_tangle():
    """Each of the zigzag's segments crosses every row."""
    with server("tangle"):
        client = largest_cloth()
        client.ask(f"MOTIF zigzag {WHITE}" + " 0,-2500 0,2500" * 1_000)
        client.ask("RING one zigzag 0,0 0 1 0")
        client.ask(WHOLE_CLOTH)
        client.ask("REMOVE PLACEMENT field")
        for i in range(1, 6):
            client.ask(f"RING r{i} zigzag {100 * i},0 0 1 0")
        client.expect_full(WHOLE_CLOTH, "rows")


sample_is_quick()
most_rows()
most_strokes_and_a_kill()
worst_tangle()

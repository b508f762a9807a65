#!/usr/bin/env python3
"""Puts slips right on the largest quilt that the limits allow, through the built server."""
from harness import MAKERS, Client, server


def largest_slips_and_a_kill():
    queries = ["STATUS", "COPIES", "FLAGS", "MAKERS", "SHOW dash"]
    with server("slips"):
        client = Client()
        for request in ["CLOTH 5000 5000", "COLOR red #ff0000", "MOTIF dash red" + " 0,0 2,0" * 25]:
            client.ask(request)
        assert client.ask("BORDER edge dash 10 0 2")[-1].startswith("quilt copies=5000 ")
        client.ask(f"ASSIGN {MAKERS[0]} " + " ".join(str(i) for i in range(1, 5_001, 2)))
        before = [client.ask(query) for query in queries]
        point = client.ask("SHOW 1")[0].split()[4]
        assert client.ask("MOVE 1 1 2 0,-2490")[-1].startswith("quilt copies=4 ")
        assert client.send("SHOW 1")[0].startswith("ERR missing")

    with server("slips"):
        client = Client()
        client.ask(f"MOVE 1 1 2 {point}")
        assert [client.ask(query) for query in queries] == before

        # This slip keeps most of the copies, so both refits have thousands to number.
        assert client.ask("MOVE dash 1 2 3,0")[-1].startswith("quilt copies=4000 ")
        client.ask("MOVE dash 1 2 2,0")
        assert [client.ask(query) for query in queries] == before


largest_slips_and_a_kill()

#!/usr/bin/env python3
"""Puts slips right on the largest quilt that the limits allow, through the built server."""
from harness import MAKERS, Client, assign_every_other, border_of_dashes, server


def largest_slips_and_a_kill():
    queries = ["STATUS", "COPIES", "FLAGS", "MAKERS", "SHOW dash"]
    with server("slips"):
        client = border_of_dashes(points=50)
        assign_every_other(client, MAKERS[0], 1)
        before = [client.ask(query) for query in queries]
        point = client.ask("SHOW 1")[0].split()[4]
        assert client.ask("MOVE 1 1 2 0,-2490")[-1].startswith("quilt copies=4 ")
        assert client.send("SHOW 1")[0].startswith("ERR missing")

    with server("slips"):
        client = Client()
        client.ask(f"MOVE 1 1 2 {point}")
        assert [client.ask(query) for query in queries] == before

        # This slip keeps most of the copies, so both refits have thousands to number.
        assert client.ask("MOVE dash 1 2 3,0")[-1].startswith("quilt copies=4000 ")
        client.ask("MOVE dash 1 2 2,0")
        assert [client.ask(query) for query in queries] == before


largest_slips_and_a_kill()

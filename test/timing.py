#!/usr/bin/env python3
"""Checks that a dyer can't count a rival's lots with a stopwatch. Of two servers, one has thousands
of those and the other has none, and each of the dyer's calls has to be about as quick on both."""

import time

from book import PARTS, Server, readings

RIVAL_LOTS, TRIES = 4000, 300
MOST_SLOWDOWN = 1.5  # Passing over that many lots takes several times as long as a call.
TEAL = readings([[4500, -2500, -1000]] * 3)
STANDARD = {"target": TEAL, "tolerance": 1, "parts": PARTS}
DETAILS = {"name": "Harbor", "color_name": "Teal", "standard": STANDARD}


def entry(code, part="body"):
    return {"code": code, "part": part, "readings": TEAL}


def set_up(server, rival_lots):
    """Returns the dyer, who has one lot."""
    buyer = server.invite("bea", "buyer")
    dyer, rival = server.invite("ines", "dyer", "Indigo"), server.invite("matt", "dyer", "Madder")
    buyer.call("styles/add", details=DETAILS)
    dyer.call("lots/add", style_id=1, entry=entry("I-1"))
    for batch in range(rival_lots // len(PARTS)):
        for part in PARTS:
            rival.call("lots/add", style_id=1, entry=entry(f"M-{batch}", part))
    return dyer


def time_of(dyer, export, arguments):
    began = time.perf_counter()
    dyer.call(export, **arguments)
    return time.perf_counter() - began


CALLS = [("lots/of_style", {"style_id": 1})]


def main():
    with Server(0) as quiet, Server(1) as busy:
        dyers = [set_up(quiet, 0), set_up(busy, RIVAL_LOTS)]
        slow = []
        for export, arguments in CALLS:
            # The servers take turns, and only the best try counts, so other work on this machine doesn't.
            tries = [[time_of(dyer, export, arguments) for dyer in dyers] for _ in range(TRIES)]
            alone, with_rival = map(min, zip(*tries))
            print(f"{export} took {alone * 1000:.2f} ms, and {with_rival * 1000:.2f} ms beside the rival.")
            if with_rival > alone * MOST_SLOWDOWN:
                slow.append(export)
        assert not slow, f"these give the rival's lots away: {slow}"


main()

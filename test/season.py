#!/usr/bin/env python3
"""Enters a busy season's lots into the built server, and compares each of its verdicts with one
that's worked out here. Then it restarts the server, and checks that the book is the same."""

import itertools
import math
import random
import time
import urllib.error

from book import LIGHTS, PARTS, Server, readings

STYLES, LOTS_PER_PART = 300, 4
TOLERANCE = 100  # Colors here are in hundredths.


def should_pass(colors):
    pairs = itertools.combinations(colors, 2)
    return all(math.dist(a, b) <= TOLERANCE for one, other in pairs for a, b in zip(one, other))


def work_on_style(number, buyer, colorist, dyer):
    """Returns how many of its sets were approved."""
    target = [[random.randint(500, 9500), random.randint(-9000, 9000), random.randint(-9000, 9000)] for _ in LIGHTS]
    standard = {"target": readings(target), "tolerance": TOLERANCE / 100, "parts": PARTS}
    style_id = buyer.call("styles/add", details={"name": f"Style {number}", "color_name": "Any", "standard": standard})
    question = {"part": "cuffs", "standard": standard, "kept": []}
    colorist.call("redyes/ask", style_id=style_id, question=question, house_id="H1")
    approved = 0
    for batch in range(LOTS_PER_PART):
        colors = [[[n + random.randint(-40, 40) for n in lab] for lab in target] for _ in PARTS]
        entries = [{"code": f"L-{batch}", "part": part, "readings": readings(color)} for part, color in zip(PARTS, colors)]
        picks = [it | {"lot_id": dyer.call("lots/add", style_id=style_id, house_id="H1", entry=it)} for it in entries]
        try:
            sent = colorist.call("sets/send", style_id=style_id, standard=standard, picks=picks)
        except urllib.error.HTTPError as refusal:
            assert b"within tolerance" in refusal.read() and not should_pass([target] + colors)
            continue
        assert should_pass([target] + colors)
        buyer.call("decisions/approve", style_id=style_id, number=sent)
        approved += 1
    return approved


def main():
    random.seed(1)
    with Server() as server:
        buyer, colorist = server.invite("bea", "buyer"), server.invite("cole", "colorist")
        dyer = server.invite("ines", "dyer", "Indigo")
        approved = sum(work_on_style(number, buyer, colorist, dyer) for number in range(STYLES))
        assert 0 < approved < STYLES * LOTS_PER_PART, "both verdicts should have come up"

        began = time.monotonic()
        overview = buyer.call("overview/list")
        print(f"{approved} sets were approved, and the first screen took {time.monotonic() - began:.3f} s.")
        assert sum(style["approved_lots"] for style in overview) == approved * len(PARTS)

        # Every set that was sent was approved, and has an answer to its style's request.
        for person, filled in [(colorist, {"by_set": 1}), (dyer, "by_own_lot")]:
            for style, seen in zip(overview, person.call("overview/list"), strict=True):
                [redye] = seen["redyes"]
                assert redye.get("filled") == (filled if style["approved_sets"] else None), redye

    with Server():
        assert buyer.call("overview/list") == overview


main()

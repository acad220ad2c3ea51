#!/usr/bin/env python3
"""Checks that a dyer can't count a rival's lots, sets or requests with a stopwatch. Of two servers, one has
a great many and the other hardly any, and each of the dyer's calls has to be about as quick on both."""

import time
import urllib.error

from book import PARTS, Server, readings

RIVAL_LOTS, TRIES = 4000, 100
MOST_SLOWDOWN = 2  # Passing over that many lots takes several times as long as a call.
TEAL = readings([[4500, -2500, -1000]] * 3)
STANDARD = {"target": TEAL, "tolerance": 1, "parts": PARTS}
DETAILS = {"name": "Harbor", "color_name": "Teal", "standard": STANDARD}
QUESTION = {"part": "body", "standard": STANDARD, "kept": []}


def entry(code, part="body"):
    return {"code": code, "part": part, "readings": TEAL}


def set_up(server, rival_lots):
    """Returns the dyer, who has two lots, and a request that keeps one of the rival's."""
    buyer, colorist = server.invite("bea", "buyer"), server.invite("cole", "colorist")
    dyer, rival = server.invite("ines", "dyer", "Indigo"), server.invite("matt", "dyer", "Madder")
    buyer.call("styles/add", details=DETAILS)
    for code in ["I-1", "I-2"]:
        dyer.call("lots/add", style_id=1, house_id="H1", entry=entry(code))
    for batch in range(rival_lots // len(PARTS)):
        entries = [entry(f"M-{batch}", part) for part in PARTS]
        picks = [it | {"lot_id": rival.call("lots/add", style_id=1, house_id="H2", entry=it)} for it in entries]
        question = QUESTION | {"kept": picks[1:]}
        asked = colorist.call("redyes/ask", style_id=1, question=question, house_id="H2")
        colorist.call("redyes/close", style_id=1, house_id="H2", number=asked)
        number = colorist.call("sets/send", style_id=1, standard=STANDARD, picks=picks)
        buyer.call("decisions/approve", style_id=1, number=number)
    kept = entry("M-kept", "cuffs")
    kept["lot_id"] = rival.call("lots/add", style_id=1, house_id="H2", entry=kept)
    colorist.call("redyes/ask", style_id=1, question=QUESTION | {"kept": [kept]}, house_id="H1")
    return dyer


def time_of(dyer, export, arguments, expected_status):
    began, status = time.perf_counter(), 200
    try:
        dyer.call(export, **arguments)
    except urllib.error.HTTPError as refusal:
        status = refusal.code
    assert status == expected_status, (export, status)
    return time.perf_counter() - began


def calls(own_lot):
    """Each export about styles, lots, sets or requests that isn't only for admins. The writes are refused as
    late as they can be, since saving one would add the disk's time."""
    a_set = {"style_id": 1, "number": 1}
    renumbering = {"was": entry("I-1"), "now": entry("I-2")}
    return [
        ("overview/list", {}, 200),
        ("styles/one", {"id": 1}, 200),
        ("styles/without_buyer", {}, 200),
        ("styles/add", {"details": DETAILS}, 403),
        ("styles/update", {"id": 1, "change": {"was": DETAILS, "now": DETAILS}}, 403),
        ("lots/of_style", {"style_id": 1}, 200),
        ("lots/add", {"style_id": 1, "house_id": "H1", "entry": entry("I-1")}, 400),
        ("lots/add", {"style_id": 1, "house_id": "H2", "entry": entry("M-0")}, 403),
        ("lots/correct", {"id": own_lot["id"], "change": renumbering}, 400),
        ("lots/set_withdrawn", {"seen": own_lot | {"house": "Old"}, "is_withdrawn": True}, 400),
        ("sets/of_style", {"style_id": 1}, 403),
        ("sets/one", a_set, 403),
        ("sets/send", {"style_id": 1, "standard": STANDARD, "picks": []}, 403),
        ("decisions/approve", a_set, 403),
        ("decisions/decline", a_set | {"note": "No."}, 403),
        ("decisions/take_back", a_set, 403),
        ("redyes/of_style", {"style_id": 1}, 200),
        ("redyes/houses_to_ask", {}, 403),
        ("redyes/ask", {"style_id": 1, "question": QUESTION, "house_id": "H2"}, 403),
        ("redyes/close", {"style_id": 1, "house_id": "H2", "number": 1}, 403),
    ]


def main():
    with Server(0) as quiet, Server(1) as busy:
        dyers = [set_up(quiet, 0), set_up(busy, RIVAL_LOTS)]
        slow = []
        for export, arguments, status in calls(dyers[0].call("lots/of_style", style_id=1)[0]):
            # The servers take turns, and only the best try counts, so other work on this machine doesn't.
            tries = [[time_of(dyer, export, arguments, status) for dyer in dyers] for _ in range(TRIES)]
            alone, with_rival = map(min, zip(*tries))
            print(f"{export} took {alone * 1000:.2f} ms, and {with_rival * 1000:.2f} ms beside the rival.")
            if with_rival > alone * MOST_SLOWDOWN:
                slow.append(export)
        assert not slow, f"these give the rival's lots away: {slow}"


main()

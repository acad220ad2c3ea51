#!/usr/bin/env python3
"""Starts the built server on a book that commit 855fdd8 saved, with names that would now be refused.

Ines works for Indigo Works, whose lots are all unlocked."""

import json
import pathlib
import tarfile
import urllib.error

from book import Person, Server, readings

HOUSES = ["Indigo Works", "Madder Mill", "YILDIZ BOYA", "Yıldız Boya"]
BODY_LOTS = ["Kırmızı-1", "KIRMIZI-1", "\u202e1-A", "\u2800"]
CORRECTED = readings([[4510, -2500, -1000]] * 3)


def correct(dyer, code, /, **changes):
    """Returns the refusal, if there is one."""
    [lot] = [it for it in dyer.call("lots/of_style", style_id=1) if it["entry"]["code"] == code]
    try:
        dyer.call("lots/correct", id=lot["id"], change={"was": lot["entry"], "now": lot["entry"] | changes})
    except urllib.error.HTTPError as refusal:
        return json.load(refusal)["message"]


def main():
    with tarfile.open(pathlib.Path(__file__).with_suffix(".tar.gz")) as saved:
        saved.extractall()

    with Server() as server:
        ines = Person(server.url, "ines@example.com").sign_in()
        for code in BODY_LOTS:
            assert correct(ines, code, readings=CORRECTED, note="Read again.") is None, code
        assert correct(ines, "KIRMIZI-1", code="kirmizi-1").startswith("You've already entered that lot")
        assert correct(ines, "\u202e1-A", part="collar").startswith("This has a hidden character")
        for house in server.admin.call("houses/list"):
            server.admin.call("houses/rename", id=house["id"], change={"was": house["name"], "now": house["name"]})

    with Server() as server:
        assert [house["name"] for house in server.admin.call("houses/list")] == HOUSES
        entries = [lot["entry"] for lot in server.admin.call("lots/of_style", style_id=1)[6:]]
        assert [(it["code"], it["readings"]) for it in entries] == [(code, CORRECTED) for code in BODY_LOTS]


main()

#!/usr/bin/env python3
"""Starts the built server on a book that commit 481082b saved, before decisions kept names.

In it, Cole sent both sets of style 1, became its buyer and approved set 1. Style 2 has a set that's
waiting for Bob, who is disabled. All of the lots are Indigo Works'."""

import pathlib
import tarfile

from book import Person, Server

OLD = {"style": "Harbor cardigan", "color": "Teal", "houses": ["Indigo Works"] * 2}
NEW = OLD | {"houses": ["Delta Dyers"] * 2}


def ask_for_redye(server):
    """Indigo Works has lots from before the request, and enters one after it."""
    standard = server.admin.call("styles/one", id=1)["details"]["standard"]
    question = {"part": "cuffs", "standard": standard, "kept": []}
    server.invite("cora", "colorist").call("redyes/ask", style_id=1, question=question, house_id="H1")
    entry = {"code": "Re-dyed", "part": "cuffs", "readings": standard["target"]}
    Person(server.url, "ines@example.com").sign_in().call("lots/add", style_id=1, house_id="H1", entry=entry)


def main():
    with tarfile.open(pathlib.Path(__file__).with_suffix(".tar.gz")) as saved:
        saved.extractall()

    with Server() as server:
        cole = Person(server.url, "cole@example.com").sign_in()
        cole.call("decisions/decline", style_id=1, number=2, note="Too flat.")
        ask_for_redye(server)
        server.admin.call("houses/rename", id="H1", change={"was": "Indigo Works", "now": "Delta Dyers"})

    with Server() as server:
        declined, approved = server.admin.call("sets/of_style", style_id=1)
        assert approved["decision"]["outcome"] == "approved"
        assert approved["sent"]["name"] == approved["decision"]["signature"]["name"] == "cole"
        assert (approved["names"], approved["todays_names"]) == (NEW, NEW)
        assert (declined["names"], declined["todays_names"]) == (OLD, NEW)
        assert server.admin.call("styles/without_buyer") == [2]
        [redye] = server.admin.call("redyes/of_style", style_id=1)
        assert redye["status"] == "met" and [it["code"] for it in redye["answers"]] == ["Re-dyed"]


main()

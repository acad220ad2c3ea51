#!/usr/bin/env python3
"""Enters a busy season's lots into the built server, and compares each of its verdicts with one
that's worked out here. Then it restarts the server, and checks that the book is the same."""

import itertools
import json
import math
import os
import random
import re
import subprocess
import time
import urllib.error
import urllib.request
from http.cookiejar import CookieJar

URL = os.environ["URL"]
PASSWORD = "a-long-password"
STYLES, LOTS_PER_PART = 300, 4
PARTS = ["body", "sleeves", "collar", "cuffs", "hem", "pockets", "zipper_tape"]
LIGHTS = ["daylight", "shop", "home"]
TOLERANCE = 100  # Colors here are in hundredths.


class Person:
    def __init__(self, email):
        self.email = email
        self.browser = urllib.request.build_opener(
            urllib.request.ProxyHandler({}), urllib.request.HTTPCookieProcessor(CookieJar()))

    def call(self, export, /, **arguments):
        headers = {"content-type": "application/json", "origin": URL}
        request = urllib.request.Request(f"{URL}/_calls/{export}", json.dumps(arguments).encode(), headers)
        with self.browser.open(request, timeout=30) as reply:
            return json.loads(reply.read() or "null")

    def sign_in(self):
        self.call("account/sign_in", email=self.email, password=PASSWORD)
        return self


def wait_for(find):
    for _ in range(300):
        try:
            if found := find():
                return found
        except OSError:
            pass
        time.sleep(0.1)
    raise TimeoutError()


def start_server():
    settings = {"ADMIN_EMAIL": "admin@example.com", "ADMIN_PASSWORD": PASSWORD, "SMTP": "log"}
    with open("server.log", "a") as log:
        return subprocess.Popen([os.environ["PROGRAM"]], env=os.environ | settings, stdout=log, stderr=log)


def wait_until_serving():
    wait_for(lambda: Person("").browser.open(f"{URL}/healthz", timeout=5))


def mailed_codes():
    with open("server.log") as log:
        return re.findall(r"/reset#([\w.-]+)", log.read())


def invite(admin, name, job):
    person, earlier = Person(f"{name}@example.com"), len(mailed_codes())
    admin.call("people/invite", name=name, email=person.email, job=job)
    code = wait_for(lambda: mailed_codes()[earlier:])[0]
    person.call("reset/set_password", code=code, password=PASSWORD)
    return person.sign_in()


def readings(color):
    return {light: dict(zip("lab", (n / 100 for n in lab))) for light, lab in zip(LIGHTS, color)}


def should_pass(colors):
    pairs = itertools.combinations(colors, 2)
    return all(math.dist(a, b) <= TOLERANCE for one, other in pairs for a, b in zip(one, other))


def work_on_style(number, buyer, colorist, dyer):
    """Returns how many of its sets were approved."""
    target = [[random.randint(500, 9500), random.randint(-9000, 9000), random.randint(-9000, 9000)] for _ in LIGHTS]
    standard = {"target": readings(target), "tolerance": TOLERANCE / 100, "parts": PARTS}
    style_id = buyer.call("styles/add", details={"name": f"Style {number}", "color_name": "Any", "standard": standard})
    approved = 0
    for batch in range(LOTS_PER_PART):
        colors = [[[n + random.randint(-40, 40) for n in lab] for lab in target] for _ in PARTS]
        entries = [{"code": f"L-{batch}", "part": part, "readings": readings(color)} for part, color in zip(PARTS, colors)]
        picks = [entry | {"lot_id": dyer.call("lots/add", style_id=style_id, entry=entry)} for entry in entries]
        try:
            sent = colorist.call("sets/send", style_id=style_id, standard=standard, picks=picks)
        except urllib.error.HTTPError as refusal:
            assert b"within tolerance" in refusal.read() and not should_pass([target] + colors)
            continue
        assert should_pass([target] + colors)
        buyer.call("decisions/approve", style_id=style_id, number=sent)
        approved += 1
    return approved


def main():
    random.seed(1)
    server = start_server()
    try:
        wait_until_serving()
        admin = Person("admin@example.com").sign_in()
        buyer, colorist = invite(admin, "bea", {"role": "buyer"}), invite(admin, "cole", {"role": "colorist"})
        dyer = invite(admin, "ines", {"role": "dyer", "house_id": admin.call("houses/add", name="Indigo")})
        approved = sum(work_on_style(number, buyer, colorist, dyer) for number in range(STYLES))
        assert 0 < approved < STYLES * LOTS_PER_PART, "both verdicts should have come up"

        began = time.monotonic()
        overview = buyer.call("overview/list")
        print(f"{approved} sets were approved, and the first screen took {time.monotonic() - began:.3f} s.")
        assert sum(style["approved_lots"] for style in overview) == approved * len(PARTS)

        server.terminate()
        server.wait()
        server = start_server()
        wait_until_serving()
        assert buyer.call("overview/list") == overview
    finally:
        server.terminate()
        server.wait()


main()

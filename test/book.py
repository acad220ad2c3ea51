"""Starts the built server and calls it, for the scripts in this folder."""

import json
import os
import re
import subprocess
import time
import urllib.request
from http.cookiejar import CookieJar

PASSWORD = "a-long-password"
PARTS = ["body", "sleeves", "collar", "cuffs", "hem", "pockets", "zipper_tape"]
LIGHTS = ["daylight", "shop", "home"]


class Person:
    def __init__(self, url, email):
        self.url, self.email = url, email
        self.browser = urllib.request.build_opener(
            urllib.request.ProxyHandler({}), urllib.request.HTTPCookieProcessor(CookieJar()))

    def call(self, export, /, **arguments):
        headers = {"content-type": "application/json", "origin": self.url}
        request = urllib.request.Request(f"{self.url}/_calls/{export}", json.dumps(arguments).encode(), headers)
        with self.browser.open(request, timeout=30) as reply:
            return json.loads(reply.read() or "null")

    def sign_in(self):
        self.call("account/sign_in", email=self.email, password=PASSWORD)
        return self


def wait_for(find):
    for _ in range(300):
        try:
            if found := find():
                return found
        except OSError:
            pass
        time.sleep(0.1)
    raise TimeoutError()


class Server:
    """Runs for the length of a `with`. Each number has its own port and data."""

    def __init__(self, number=0):
        self.port = str(int(os.environ["PORT"]) + number)
        self.url = f"http://127.0.0.1:{self.port}"
        self.data, self.log = f"data-{number}", f"server-{number}.log"

    def __enter__(self):
        settings = {"ADMIN_EMAIL": "admin@example.com", "ADMIN_PASSWORD": PASSWORD, "SMTP": "log",
                    "PORT": self.port, "DATA": self.data}
        with open(self.log, "a") as log:
            self.process = subprocess.Popen([os.environ["PROGRAM"]], env=os.environ | settings, stdout=log, stderr=log)
        try:
            wait_for(lambda: Person(self.url, "").browser.open(f"{self.url}/healthz", timeout=5))
            self.admin = Person(self.url, "admin@example.com").sign_in()
        except BaseException:
            self.__exit__()
            raise
        return self

    def __exit__(self, *_):
        self.process.terminate()
        self.process.wait()

    def mailed_codes(self):
        with open(self.log) as log:
            return re.findall(r"/reset#([\w.-]+)", log.read())

    def invite(self, name, role, house=None):
        job = {"role": role, "house_id": house and self.admin.call("houses/add", name=house)}
        person, earlier = Person(self.url, f"{name}@example.com"), len(self.mailed_codes())
        self.admin.call("people/invite", name=name, email=person.email, job=job)
        code = wait_for(lambda: self.mailed_codes()[earlier:])[0]
        person.call("reset/set_password", code=code, password=PASSWORD)
        return person.sign_in()


def readings(color):
    """Takes L*, a* and b* under each light, in hundredths."""
    return {light: dict(zip("lab", (n / 100 for n in lab))) for light, lab in zip(LIGHTS, color)}

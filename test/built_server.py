"""Starts the built server for a script, and calls it as its people would."""
import contextlib
import http.cookiejar
import json
import os
import pathlib
import re
import subprocess
import time
import urllib.request

PASSWORD = "a-password"
LOG = pathlib.Path("server.log")


class Person:
    def __init__(self):
        self.cookies = http.cookiejar.CookieJar()
        self.browser = urllib.request.build_opener(
            urllib.request.ProxyHandler({}), urllib.request.HTTPCookieProcessor(self.cookies)
        )

    def call(self, export, **arguments):
        request = urllib.request.Request(
            f"{os.environ['URL']}/_calls/{export}",
            json.dumps(arguments).encode(),
            {"content-type": "application/json"},
        )
        return json.load(self.browser.open(request, timeout=60))


def wait_for_log(pattern):
    for _ in range(3000):
        if found := re.search(pattern, LOG.read_text(), re.DOTALL):
            return found
        time.sleep(0.01)
    raise TimeoutError(f"the server never logged {pattern}")


def invited(chair, name, role):
    email, person = f"{name}@example.com", Person()
    chair.call("people/invite", name=name, email=email, role=role)
    code = wait_for_log(f'to "{email}".*?/reset#(\\w+)"')[1]
    person.call("reset/set_password", code=code, password=PASSWORD)
    person.call("account/sign_in", email=email, password=PASSWORD)
    return person


@contextlib.contextmanager
def running():
    """Gives the first chair, who is signed in."""
    settings = {"ADMIN_EMAIL": "chair@example.com", "ADMIN_PASSWORD": PASSWORD, "SMTP": "log"}
    server = subprocess.Popen(
        os.environ["PROGRAM"], env=os.environ | settings, stdout=LOG.open("w"), stderr=subprocess.STDOUT
    )
    try:
        wait_for_log(r"ready \d+")
        chair = Person()
        chair.call("account/sign_in", email="chair@example.com", password=PASSWORD)
        yield chair
    finally:
        server.terminate()
        server.wait()

#!/usr/bin/env python3
"""Runs the built server with a large committee, in which one member's schedule is full."""
import datetime
import json
import os
import pathlib
import re
import subprocess
import time
import urllib.error
import urllib.request

DEPARTMENTS = 15
DATES = 100
FULL_SCHEDULE = 1000
PASSWORD = "a-password"
LOG = pathlib.Path("server.log")
FIRST_DAY = datetime.date.today() + datetime.timedelta(days=7)


class Person:
    def __init__(self):
        self.browser = urllib.request.build_opener(
            urllib.request.ProxyHandler({}), urllib.request.HTTPCookieProcessor()
        )

    def call(self, export, **arguments):
        request = urllib.request.Request(
            f"{os.environ['URL']}/_calls/{export}",
            json.dumps(arguments).encode(),
            {"content-type": "application/json"},
        )
        return json.load(self.browser.open(request, timeout=60))


def wait_for_log(pattern):
    for _ in range(3000):
        if found := re.search(pattern, LOG.read_text(), re.DOTALL):
            return found
        time.sleep(0.01)
    raise TimeoutError(f"the server never logged {pattern}")


def day(number):
    return str(FIRST_DAY + datetime.timedelta(days=number))


def add_department(chair, name, shift_count):
    """Its delegate's shifts take 45 minutes of a session that starts at nine."""
    email, delegate = f"{name}@example.com", Person()
    chair.call("people/invite", name=name, email=email, role="member")
    code = wait_for_log(f'to "{email}".*?/reset#(\\w+)"')[1]
    delegate.call("reset/set_password", code=code, password=PASSWORD)
    delegate.call("account/sign_in", email=email, password=PASSWORD)
    delegate_id = delegate.call("account/me")["id"]
    chair.call("departments/add", details={"name": name, "delegate_id": delegate_id})
    for number in range(shift_count):
        add_shift(delegate, number)
    return delegate


def add_shift(person, number):
    hours = {"starts": "02:00", "ends": "09:45"}
    person.call("schedule/add", details={"kind": "shift", "first_day": day(number), "hours": hours})


def check_is_full(person):
    try:
        add_shift(person, 0)
    except urllib.error.HTTPError as refusal:
        assert "Your schedule is full" in json.load(refusal)["message"]
    else:
        raise AssertionError("a full schedule took another entry")


def timed(person, export, **arguments):
    began = time.monotonic()
    reply = person.call(export, **arguments)
    print(f"{export} took {time.monotonic() - began:.3f} s")
    return reply


def play():
    chair = Person()
    chair.call("account/sign_in", email="chair@example.com", password=PASSWORD)
    check_is_full(add_department(chair, "ward0", FULL_SCHEDULE))
    for number in range(1, DEPARTMENTS):
        add_department(chair, f"ward{number}", DATES)
    for number in range(DATES):
        chair.call("dates/add", offer={"day": day(number), "starts": "09:00", "ends": "21:00"})

    ranked = timed(chair, "dates/ranking")["ranked"]
    assert [date["minutes"] for date in ranked] == [45 * DEPARTMENTS] * DATES
    assert len(timed(chair, "finder/search", hours=12, **{"from": day(0)})) == 14


settings = {"ADMIN_EMAIL": "chair@example.com", "ADMIN_PASSWORD": PASSWORD, "SMTP": "log"}
server = subprocess.Popen(
    os.environ["PROGRAM"], env=os.environ | settings, stdout=LOG.open("w"), stderr=subprocess.STDOUT
)
try:
    wait_for_log(r"ready \d+")
    play()
finally:
    server.terminate()
    server.wait()

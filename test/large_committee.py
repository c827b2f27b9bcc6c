#!/usr/bin/env python3
"""Runs the built server with a large committee, in which one member's schedule is full."""
import datetime
import json
import os
import pathlib
import re
import subprocess
import time
import urllib.error
import urllib.request

DEPARTMENTS = 15
DATES = 100
FULL_SCHEDULE = 1000
INVITATIONS = 100
PASSWORD = "a-password"
LOG = pathlib.Path("server.log")
FIRST_DAY = datetime.date.today() + datetime.timedelta(days=7)


class Person:
    def __init__(self):
        self.browser = urllib.request.build_opener(
            urllib.request.ProxyHandler({}), urllib.request.HTTPCookieProcessor()
        )

    def call(self, export, **arguments):
        request = urllib.request.Request(
            f"{os.environ['URL']}/_calls/{export}",
            json.dumps(arguments).encode(),
            {"content-type": "application/json"},
        )
        return json.load(self.browser.open(request, timeout=60))


def wait_for_log(pattern):
    for _ in range(3000):
        if found := re.search(pattern, LOG.read_text(), re.DOTALL):
            return found
        time.sleep(0.01)
    raise TimeoutError(f"the server never logged {pattern}")


def day(number):
    return str(FIRST_DAY + datetime.timedelta(days=number))


def invited(chair, name, role):
    email, person = f"{name}@example.com", Person()
    chair.call("people/invite", name=name, email=email, role=role)
    code = wait_for_log(f'to "{email}".*?/reset#(\\w+)"')[1]
    person.call("reset/set_password", code=code, password=PASSWORD)
    person.call("account/sign_in", email=email, password=PASSWORD)
    return person


def add_department(chair, name, shift_count):
    """Its delegate's shifts take 45 minutes of a session that starts at nine."""
    delegate = invited(chair, name, "member")
    delegate_id = delegate.call("account/me")["id"]
    chair.call("departments/add", details={"name": name, "delegate_id": delegate_id})
    for number in range(shift_count):
        add_shift(delegate, number)
    return delegate


def add_shift(person, number):
    hours = {"starts": "02:00", "ends": "09:45"}
    person.call("schedule/add", details={"kind": "shift", "first_day": day(number), "hours": hours})


def check_is_full(person):
    try:
        add_shift(person, 0)
    except urllib.error.HTTPError as refusal:
        assert "Your schedule is full" in json.load(refusal)["message"]
    else:
        raise AssertionError("a full schedule took another entry")


def timed(person, export, **arguments):
    began = time.monotonic()
    reply = person.call(export, **arguments)
    print(f"{export} took {time.monotonic() - began:.3f} s")
    return reply


def remove_busy_chair(chair):
    leaver = invited(chair, "leaver", "chair")
    leaver_id = leaver.call("account/me")["id"]
    for number in range(INVITATIONS):
        leaver.call("people/invite", name="Guest", email=f"{number}@example.com", role="chair")
    assert len(timed(chair, "people/invited_by", id=leaver_id)) == INVITATIONS
    timed(chair, "people/set_disabled", id=leaver_id, is_disabled=True)
    assert not any(person["is_invited"] for person in chair.call("people/list"))


def set_zone(chair, zone, agreed):
    was = chair.call("agreement/terms")
    timed(chair, "agreement/update", change={"was": was, "now": was | {"zone": zone}}, agreed=agreed)


def start_dates_by_zone(chair):
    """The two zones are 25 hours apart, so every date that's in the next day starts."""
    set_zone(chair, "Pacific/Pago_Pago", [])
    in_pago_pago = datetime.datetime.now(datetime.timezone(datetime.timedelta(hours=-11)))
    for number in range(DATES):
        starts = in_pago_pago + datetime.timedelta(minutes=60 + 10 * number)
        ends = starts + datetime.timedelta(hours=1)
        offer = {"day": f"{starts:%F}", "starts": f"{starts:%R}", "ends": f"{ends:%R}"}
        chair.call("dates/add", offer=offer)
    listed = timed(chair, "agreement/would_start", zone="Pacific/Kiritimati")
    assert len(listed) == DATES
    set_zone(chair, "Pacific/Kiritimati", listed)
    assert len(chair.call("dates/ranking")["ranked"]) == DATES


def play():
    chair = Person()
    chair.call("account/sign_in", email="chair@example.com", password=PASSWORD)
    check_is_full(add_department(chair, "ward0", FULL_SCHEDULE))
    for number in range(1, DEPARTMENTS):
        add_department(chair, f"ward{number}", DATES)
    for number in range(DATES):
        chair.call("dates/add", offer={"day": day(number), "starts": "09:00", "ends": "21:00"})

    ranked = timed(chair, "dates/ranking")["ranked"]
    assert [date["minutes"] for date in ranked] == [45 * DEPARTMENTS] * DATES
    assert len(timed(chair, "finder/search", hours=12, **{"from": day(0)})) == 14
    remove_busy_chair(chair)
    start_dates_by_zone(chair)


settings = {"ADMIN_EMAIL": "chair@example.com", "ADMIN_PASSWORD": PASSWORD, "SMTP": "log"}
server = subprocess.Popen(
    os.environ["PROGRAM"], env=os.environ | settings, stdout=LOG.open("w"), stderr=subprocess.STDOUT
)
try:
    wait_for_log(r"ready \d+")
    play()
finally:
    server.terminate()
    server.wait()

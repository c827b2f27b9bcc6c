#!/usr/bin/env python3
"""Runs the built server with a large committee, in which one member's schedule is full."""
import datetime
import json
import time
import urllib.error

import built_server
from built_server import invited

DEPARTMENTS = 15
DATES = 100
FULL_SCHEDULE = 1000
INVITATIONS = 100
OVER_48_HOURS = 48 * 60 + 1
FIRST_DAY = datetime.date.today() + datetime.timedelta(days=7)


def day(number):
    return str(FIRST_DAY + datetime.timedelta(days=number))


def add_department(chair, name, shift_count):
    """Its delegate's shifts take 45 minutes of a session that starts at nine."""
    delegate = invited(chair, name, "member")
    delegate_id = delegate.call("account/me")["id"]
    chair.call("departments/add", details={"name": name, "delegate_id": delegate_id})
    for number in range(shift_count):
        add_shift(delegate, number)
    return delegate


def add_shift(person, number):
    hours = {"starts": "02:00", "ends": "09:45"}
    person.call("schedule/add", details={"kind": "shift", "first_day": day(number), "hours": hours})


def check_is_full(person):
    try:
        add_shift(person, 0)
    except urllib.error.HTTPError as refusal:
        assert "Your schedule is full" in json.load(refusal)["message"]
    else:
        raise AssertionError("a full schedule took another entry")


def timed(person, export, **arguments):
    began = time.monotonic()
    reply = person.call(export, **arguments)
    print(f"{export} took {time.monotonic() - began:.3f} s")
    return reply


def remove_busy_chair(chair):
    leaver = invited(chair, "leaver", "chair")
    leaver_id = leaver.call("account/me")["id"]
    for number in range(INVITATIONS):
        leaver.call("people/invite", name="Guest", email=f"{number}@example.com", role="chair")
    assert len(timed(chair, "people/invited_by", id=leaver_id)) == INVITATIONS
    timed(chair, "people/set_disabled", id=leaver_id, is_disabled=True)
    assert not any(person["is_invited"] for person in chair.call("people/list"))


def set_zone(chair, zone, agreed):
    was = chair.call("agreement/terms")
    timed(chair, "agreement/update", change={"was": was, "now": was | {"zone": zone}}, agreed=agreed)


def start_dates_by_zone(chair):
    """The two zones are 25 hours apart, so every date that's in the next day starts."""
    set_zone(chair, "Pacific/Pago_Pago", [])
    in_pago_pago = datetime.datetime.now(datetime.timezone(datetime.timedelta(hours=-11)))
    for number in range(DATES):
        starts = in_pago_pago + datetime.timedelta(minutes=60 + 10 * number)
        ends = starts + datetime.timedelta(hours=1)
        times = {"starts": f"{starts:%R}", "ends": f"{ends:%R}"}
        chair.call("dates/add", day=f"{starts:%F}", times=times)
    listed = timed(chair, "agreement/would_start", zone="Pacific/Kiritimati")
    assert len(listed) == DATES
    set_zone(chair, "Pacific/Kiritimati", listed)
    assert len(chair.call("dates/ranking")["ranked"]) == DATES


def plan_with_rest(chair, delegates):
    """Each date makes a day of over 14 hours, and once some are confirmed, of over 48."""
    was = chair.call("agreement/terms")
    wanted = {"allowance_hours": 10_000, "limits": {"longest_day_hours": 14, "rest_hours": 12}}
    chair.call("agreement/update", change={"was": was, "now": was | wanted})
    assert len(timed(chair, "dates/ranking")["blocked"]) == DATES
    asked = timed(delegates[0], "consent/mine")
    assert len(asked) == DATES

    attendee_ids = [delegate.call("account/me")["id"] for delegate in delegates]
    for own in asked:
        for delegate in delegates:
            delegate.call("consent/give", id=own["date_id"], shown=OVER_48_HOURS)
    assert len(timed(chair, "dates/ranking")["ranked"]) == DATES
    for own in asked[: DATES // 2]:
        revision = chair.call("review/of", id=own["date_id"])["revision"]
        chair.call("confirming/confirm", id=own["date_id"], revision=revision, attendee_ids=attendee_ids)

    timed(delegates[0], "consent/withdraw", id=asked[0]["date_id"])
    bookings = timed(chair, "sessions/list")
    assert [list(flag) for it in bookings for flag in it["flags"]] == [["short_of_rest"]]
    assert len(timed(chair, "dates/ranking")["ranked"]) == DATES // 2
    assert len(timed(chair, "finder/search", hours=12, **{"from": day(DATES // 2)})) == 14


def change_times(chair):
    """A session and a proposed date each start half an hour later."""
    times = {"starts": "09:00", "ends": "21:00"}
    change = {"was": times, "now": times | {"starts": "09:30"}}
    before = chair.call("sessions/list")
    session_id, date_id = before[1]["id"], chair.call("dates/ranking")["ranked"][-1]["id"]
    quote = timed(chair, "retiming/quote", id=session_id, times=change["now"])
    assert quote["minutes"] == 15 * DEPARTMENTS
    for moved_id in (session_id, date_id):
        timed(chair, "retiming/save", id=moved_id, revision=quote["revision"], change=change)

    after = timed(chair, "sessions/list")
    assert (after[1]["minutes"], after[1]["was"]) == (quote["minutes"], before[1]["span"])
    assert after[:1] + after[2:] == before[:1] + before[2:]
    assert timed(chair, "dates/ranking")["ranked"][0]["id"] == date_id


def play(chair):
    delegates = [add_department(chair, "ward0", FULL_SCHEDULE)]
    check_is_full(delegates[0])
    delegates += [add_department(chair, f"ward{number}", DATES) for number in range(1, DEPARTMENTS)]
    for number in range(DATES):
        chair.call("dates/add", day=day(number), times={"starts": "09:00", "ends": "21:00"})

    ranked = timed(chair, "dates/ranking")["ranked"]
    assert [date["minutes"] for date in ranked] == [45 * DEPARTMENTS] * DATES
    assert len(timed(chair, "finder/search", hours=12, **{"from": day(0)})) == 14
    remove_busy_chair(chair)
    start_dates_by_zone(chair)
    plan_with_rest(chair, delegates)
    change_times(chair)


with built_server.running() as first_chair:
    play(first_chair)

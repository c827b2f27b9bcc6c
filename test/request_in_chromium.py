#!/usr/bin/env python3
"""Checks what the employer gets, in real PDFs of the request, and the order that its lines are drawn in."""
import datetime
import itertools
import random
import unicodedata

import built_server
import chromium

DEPARTMENTS = 8
SESSIONS = 6
FIRST_DAY = datetime.date.today() + datetime.timedelta(days=7)
REQUEST_BUTTON = '[aria-label^="Time-off request for"]'

# These are in inches. The letter runs over several sheets of the last two.
PAPERS = [(8.5, 11), (8.27, 11.69), (11, 8.5), (4, 4), (8.5, 2.5)]

DIRECTION_MARKS = "\u061c\u200e\u200f\u202a\u202b\u202c\u202d\u202e\u2066\u2067\u2068\u2069"

# Each kind of character that Unicode orders differently, to draw names from.
LETTERS = ["Ann", "é", "דוד", "حسن", "\u07ca", "\ufb21", "\U0001e900"]
DIGITS = ["3", "٣", "۳"]
PUNCTUATION = list(" (),:-%؟")
ROUNDS = 20

HARDEST_NAMES = [
    ("Ann\u2069\u202e", "Ends an isolate"),
    ("\u2067\u2067דוד", "1 left open"),
    ("\u202b" * 70 + "\u2067" * 20 + "Ann", "2 nested too deep"),
    ("Ann\u200f", "3 after a mark"),
    ("Ann ٣", "٤ West"),
    ("٣ (٣", ") West"),
    ("דוד (", "מחסן)"),
    ("Ann", "West\u202e"),
    ("Chair\u202e", "Signs it"),
]


def seat_committee(chair):
    """The chair is seated too, and works nights, so attends in their own time with consent."""
    was = chair.call("agreement/terms")
    wanted = {"allowance_hours": 1000, "limits": {"longest_day_hours": 14, "rest_hours": 8}}
    chair.call("agreement/update", change={"was": was, "now": was | wanted})
    members = [built_server.invited(chair, f"member{number}", "member") for number in range(DEPARTMENTS)]
    attendee_ids = []
    for number, person in enumerate(members + [chair]):
        attendee_ids.append(person.call("account/me")["id"])
        chair.call("departments/add", details={"name": f"Ward {number}", "delegate_id": attendee_ids[-1]})
        hours = {"starts": "23:00", "ends": "07:00"} if person is chair else {"starts": "07:00", "ends": "15:00"}
        shift = {"kind": "shift", "repeat": "daily", "first_day": str(datetime.date.today()), "hours": hours}
        person.call("schedule/add", details=shift)

    for number in range(SESSIONS):
        day = FIRST_DAY + datetime.timedelta(days=3 * number)
        date_id = chair.call("dates/add", day=str(day), times={"starts": "09:00", "ends": "17:00"})
        chair.call("consent/give", id=date_id, shown=32 * 60)
        revision = chair.call("review/of", id=date_id)["revision"]
        chair.call("confirming/confirm", id=date_id, revision=revision, attendee_ids=attendee_ids)


def open_request(tab, chair):
    tab.visit(chair, "/sessions")
    tab.click(REQUEST_BUTTON, until=".letter")


def copied(tab):
    tab.click("dialog button.primary", until=".toast")
    return tab.pasted()


def squeezed(text):
    """A PDF has no line breaks, and may have a ligature for two letters."""
    return "".join(unicodedata.normalize("NFKC", text).split())


def check_prints_only(tab, text):
    """A browser's own Print adds a header and a footer, unless the page prevents it."""
    for (width, height), has_extras in itertools.product(PAPERS, (False, True)):
        pdf = tab.pdf(
            paperWidth=width, paperHeight=height, displayHeaderFooter=has_extras, printBackground=has_extras
        )
        case = (width, height, has_extras, pdf.pages)
        assert squeezed("".join(pdf.pages)) == squeezed(text), case
        assert all(page.strip() for page in pdf.pages), case
        assert (len(pdf.pages) == 1) == (height > 8), case
        assert (pdf.title, pdf.links) == ("Time-off request", []), (pdf.title, pdf.links)


def check_printing(tab, chair):
    tab.visit(chair, "/sessions")
    tab.wait_for(REQUEST_BUTTON)
    screen = tab.pdf(displayHeaderFooter=False)
    assert len(screen.pages) > 1 and "consented" in screen.pages[0], screen.pages

    for size in [(390, 700), (1280, 800)]:
        tab.resize(*size)
        open_request(tab, chair)
        request = "Time-off request" + copied(tab)
        check_prints_only(tab, request)
        tab.edit("selectAll", "copy")
        assert squeezed(tab.pasted()) == squeezed(request), tab.pasted()

    tab.click("dialog button.ghost", until="body:not(:has(dialog[open], .toast))")
    again = tab.pdf(displayHeaderFooter=False)
    assert (again.title, again.pages) == (screen.title, screen.pages)


def rename(chair, names):
    """Each of `names` is a person's and their department's. The chair's are the last."""
    booking = chair.call("sessions/list")[0]
    for listed, person, (name, department) in zip(chair.call("departments/list"), booking["attendees"], names):
        chair.call("people/rename", id=person["id"], change={"was": person["name"], "now": name})
        was = listed["department"]["details"]
        change = {"was": was, "now": was | {"name": department}}
        chair.call("departments/update", id=listed["department"]["id"], change=change)

    revision = chair.call("review/of", id=booking["id"])["revision"]
    attendee_ids = [person["id"] for person in booking["attendees"]]
    chair.call("confirming/confirm", id=booking["id"], revision=revision, attendee_ids=attendee_ids)


def drawn_names(round_number):
    """A sign of its own, which has no direction, keeps each department's name unlike the others."""
    draw = random.Random(round_number)

    def text(sign):
        kinds = draw.choices([LETTERS, DIGITS, PUNCTUATION, DIRECTION_MARKS], k=draw.randint(1, 5))
        parts = [draw.choice(kind) for kind in kinds]
        parts.insert(draw.randint(0, len(parts)), sign)
        return "".join(parts)

    first_sign = 0x2500 + round_number % 2 * (DEPARTMENTS + 1)
    return [(text("*"), text(chr(first_sign + number))) for number in range(DEPARTMENTS + 1)]


def lines_as_drawn(edges):
    """Gives what each line shows from left to right, leaving out its spaces."""
    lines = [[]]
    for character, left in edges:
        if character == "\n":
            lines.append([])
        elif left is not None and character not in " " + DIRECTION_MARKS:
            lines[-1].append((left, character))
    return ["".join(character for _, character in sorted(line)) for line in lines]


def check_names(tab, chair, names):
    """Each name has to look as it does by itself, with the rest of its line in order around it."""
    def alone(text):
        return lines_as_drawn(tab.left_edges_in_box(text, "auto"))[0]

    rename(chair, names)
    open_request(tab, chair)
    shown = {"copied": tab.left_edges_in_box(copied(tab), "ltr")}
    for media in ("print", "screen"):
        tab.send("Emulation.setEmulatedMedia", media=media)
        shown[media] = tab.left_edges("document.querySelector('.letter')")

    for where, edges in shown.items():
        lines = lines_as_drawn(edges)
        for line, (name, department) in zip(lines[2:], names[:DEPARTMENTS]):
            assert line == f"-{alone(name)},{alone(department)}:9AM–3PM(6h)", ascii((where, name, department, line))
        assert lines[-1] == "forthebargainingcommittee", (where, lines[-1])


program = chromium.find_or_skip()
with built_server.running() as first_chair, chromium.open_tab(program) as browser_tab:
    seat_committee(first_chair)
    check_printing(browser_tab, first_chair)
    check_names(browser_tab, first_chair, [("ليلى حسن", "3 West"), ("דוד כהן", "מחסן"), ("Ann\u202e", "4 West")])
    check_names(browser_tab, first_chair, HARDEST_NAMES)
    for number in range(ROUNDS):
        check_names(browser_tab, first_chair, drawn_names(number))

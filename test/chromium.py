"""Drives a headless Chromium, for what a scene can't read back, such as a PDF."""
import base64
import contextlib
import json
import os
import pathlib
import re
import shutil
import subprocess
import sys
import time
import zlib


def find_or_skip():
    for name in (os.environ.get("CHROME", "chromium"), "chromium-browser", "google-chrome"):
        if path := shutil.which(name):
            return path
    pathlib.Path(os.environ["SKIP_FILE"]).write_text("Chromium isn't installed.")
    sys.exit(0)


@contextlib.contextmanager
def open_tab(program):
    # Chromium takes its commands on descriptor 3, and answers on 4.
    browser = subprocess.Popen(
        ["sh", "-c", 'exec "$@" 3<&0 4>&1 >chromium.log 2>&1', "sh", program, "--headless"]
        + ["--no-sandbox", "--no-proxy-server", "--disable-background-networking"]
        + ["--remote-debugging-pipe", f"--user-data-dir={os.path.abspath('profile')}"],
        stdin=subprocess.PIPE,
        stdout=subprocess.PIPE,
    )
    try:
        yield Tab(browser)
    finally:
        browser.terminate()
        browser.wait()


class Tab:
    def __init__(self, browser):
        self.browser, self.unread, self.last_id, self.session = browser, b"", 0, {}
        target = self.send("Target.createTarget", url="about:blank")
        self.session = self.send("Target.attachToTarget", flatten=True, **target)
        self.send("Emulation.setFocusEmulationEnabled", enabled=True)

    def send(self, method, **params):
        self.last_id += 1
        command = {"id": self.last_id, "method": method, "params": params} | self.session
        self.browser.stdin.write(json.dumps(command).encode() + b"\0")
        self.browser.stdin.flush()
        while (reply := self.receive()).get("id") != self.last_id:
            pass
        assert "error" not in reply, reply
        return reply["result"]

    def receive(self):
        while b"\0" not in self.unread:
            more = self.browser.stdout.read1()
            assert more, pathlib.Path("chromium.log").read_text()
            self.unread += more
        message, self.unread = self.unread.split(b"\0", 1)
        return json.loads(message)

    def run(self, script):
        reply = self.send(
            "Runtime.evaluate", expression=script, awaitPromise=True, returnByValue=True, userGesture=True
        )
        assert "exceptionDetails" not in reply, reply
        return reply["result"].get("value")

    def wait_for(self, selector):
        """The server draws a screen first, and marks the buttons that don't work until the script has come."""
        for _ in range(600):
            if self.run(f"document.querySelector({json.dumps(selector)})?.matches(':not([data-stet-presses])')"):
                return
            time.sleep(0.1)
        raise TimeoutError(f"the page never showed {selector}: {self.run('document.body.innerText')}")

    def click(self, selector, until):
        self.wait_for(selector)
        self.run(f"document.querySelector({json.dumps(selector)}).click()")
        self.wait_for(until)

    def edit(self, *commands):
        """These are the browser's own, such as "selectAll" and "copy"."""
        self.send("Input.dispatchKeyEvent", type="keyDown", commands=commands)

    def pasted(self):
        """The text box goes in the open dialog, since nothing else can take the focus."""
        self.run("box = document.querySelector(':modal').appendChild(document.createElement('textarea')); box.focus()")
        self.edit("paste")
        return self.run("box.remove(); box.value")

    def visit(self, person, path):
        for cookie in person.cookies:
            self.send("Network.setCookie", name=cookie.name, value=cookie.value, url=os.environ["URL"])
        self.send("Page.navigate", url=os.environ["URL"] + path)

    def resize(self, width, height):
        self.send(
            "Emulation.setDeviceMetricsOverride", width=width, height=height, deviceScaleFactor=1, mobile=False
        )

    def left_edges(self, element):
        """Gives each character of an element's text, and where it's drawn, if it takes any room."""
        return self.run("""{
            const node = %s.firstChild, range = new Range()
            let at = 0
            Array.from(node.data, character => {
                range.setStart(node, at)
                range.setEnd(node, at += character.length)
                return [character, [...range.getClientRects()].find(box => box.width > 0)?.left]
            })
        }""" % element)

    def left_edges_in_box(self, text, direction):
        self.run(f"""
            box = document.body.appendChild(document.createElement('pre'))
            box.textContent = {json.dumps(text)}
            box.dir = '{direction}'
        """)
        edges = self.left_edges("box")
        self.run("box.remove()")
        return edges

    def pdf(self, **options):
        return Pdf(base64.b64decode(self.send("Page.printToPDF", **options)["data"]))


class Pdf:
    """Reads a PDF as Chromium writes it. `pages` has each page's text, seen or unseen."""

    def __init__(self, data):
        self.data = data
        self.objects = dict(re.findall(rb"(\d+) 0 obj\n(.*?)\nendobj", data, re.DOTALL))
        self.title = re.search(rb"/Title \((.*?)\)", data)[1].decode()
        self.links = re.findall(rb"/URI \((.*?)\)", data)
        self.pages = [
            self.text_of(page, self.stream(re.search(rb"/Contents (\d+)", page)[1]))
            for page in self.objects.values()
            if re.match(rb"<</Type /Page\b", page)
        ]

    def stream(self, number):
        head, body = self.objects[number].split(b"stream\n", 1)
        return zlib.decompressobj().decompress(body) if b"/FlateDecode" in head else body

    def text_of(self, owner, content):
        named = dict(re.findall(rb"/([FX]\d+) (\d+) 0 R", owner))
        text = ""
        for font, glyphs, form in re.findall(rb"/(F\d+) \S+ Tf|<(\w+)> Tj|/(X\d+) Do", content):
            if font:
                letters, width = self.letters_of(self.objects[named[font]])
            elif glyphs:
                text += "".join(letters[int(glyphs[at : at + width], 16)] for at in range(0, len(glyphs), width))
            elif b"/Subtype /Form" in self.objects[named[form]]:
                text += self.text_of(self.objects[named[form]], self.stream(named[form]))
        return text

    def letters_of(self, font):
        """Gives the text of each glyph, and how many hex digits a glyph has."""
        table = self.stream(re.search(rb"/ToUnicode (\d+)", font)[1]).split(b"endcodespacerange")[1]
        letters = {}
        for first, last, code in re.findall(r"^<(\w+)> (?:<(\w+)> )?<(\w+)>$", table.decode(), re.MULTILINE):
            text = bytes.fromhex(code).decode("utf-16-be")
            for step in range(int(last or first, 16) - int(first, 16) + 1):
                letters[int(first, 16) + step] = text[:-1] + chr(ord(text[-1]) + step)
        return letters, len(first)

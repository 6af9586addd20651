#!/usr/bin/env python3
"""Checks that the page shows nothing of a secret beyond what the player has been told.

Twins are two machines with the same tiles and different secrets, which give the same answers to
certain moves. Through those moves their pages have to be the same in every word and attribute. This
is a script because a page test can only ask for an attribute that it knows the name of.
"""
import contextlib
import difflib
import functools
import http.server
import json
import os
import re
import shutil
import subprocess
import sys
import tempfile
import threading
import time

GUESS = "Guess this recipe"
DIALOGS = ["How to play", "Close", "My machines", "Close", "Give up", "Keep trying"]

# A move is a number to feed, or a button's label. The answers were matched by a separate program.
TWINS = [
    # Add start, Multiply halves, and Subtract reverse, Multiply halves.
    ("gentle", 63, 97, [1018, 1003, "Add start", "Multiply halves", "Subtract reverse", *DIALOGS]),
    # These secrets have no step in common, and agree on the peek and on the wrong guess's report.
    ("tricky", 403, 1265, [2011, "Peek at 2011", "Sort down", GUESS, "Subtract start", *DIALOGS]),
    ("fiendish", 8754, 8995, [876, "Peek at 0876", "Sort up", GUESS, "Subtract start", *DIALOGS]),
    # One begins with Sort up and the other with Halve, and both make 0251 into 0125.
    ("fiendish", 8754, 8995, [251, "Look at 0251 after step 1", "Sort up", "Halve", *DIALOGS]),
]

PATIENCE = 30  # In seconds, for a slow computer. Nothing waits this long unless it's going to fail.

UUID = r"[0-9a-f]{8}(-[0-9a-f]{4}){3}-[0-9a-f]{12}"

READ_PAGE = """document.querySelector("main") && [
  document.documentElement.outerHTML,
  ...[...document.querySelectorAll("input")].map(field => field.value),
].join("\\n")"""

MAKE_MOVE = """move => {
  if (typeof move == "number") {
    const slot = document.getElementById("slot")
    slot.value = move
    slot.dispatchEvent(new Event("input", { bubbles: true }))
    move = "Feed it"
  }

  const buttons = [...document.querySelectorAll("button")]
  buttons.find(button => (button.ariaLabel ?? button.textContent) == move).click()
}"""


class Chromium:
    """Chromium reads DevTools commands from file 3 and answers on file 4, with a zero after each."""

    def __init__(self, profile):
        path = os.environ.get("CHROME") or os.environ.get("CHROME_PATH") or shutil.which("chromium")
        self.process = subprocess.Popen(
            ["sh", "-c", 'exec "$@" 3<&0 4>&1 >/dev/null', "sh", path or "google-chrome",
             "--headless", "--no-sandbox", "--disable-dev-shm-usage",
             "--disable-background-networking", "--remote-debugging-pipe",
             f"--user-data-dir={profile}"],
            stdin=subprocess.PIPE, stdout=subprocess.PIPE, stderr=subprocess.DEVNULL)
        self.unread = b""

    def send(self, method, session=None, **params):
        command = {"id": 1, "method": method, "params": params}
        if session:
            command["sessionId"] = session
        self.process.stdin.write(json.dumps(command).encode() + b"\0")
        self.process.stdin.flush()
        while True:
            while b"\0" not in self.unread:
                self.unread += self.process.stdout.read1() or sys.exit("Chromium stopped.")
            text, self.unread = self.unread.split(b"\0", 1)
            message = json.loads(text)
            if "error" in message or "exceptionDetails" in message.get("result", {}):
                sys.exit(f"{method} failed: {message}")
            if "id" in message:
                return message["result"]

    def close(self):
        self.process.terminate()
        self.process.wait()


class Tab:
    """One machine's page, with storage of its own."""

    def __init__(self, chromium, site, level, serial):
        self.chromium, self.serial = chromium, serial
        context = chromium.send("Target.createBrowserContext")
        target = chromium.send("Target.createTarget", url="about:blank", **context)
        self.session = chromium.send("Target.attachToTarget", flatten=True, **target)["sessionId"]
        chromium.send("Page.navigate", self.session, url=f"{site}/?level={level}&no={serial}")

    def evaluate(self, code):
        return self.chromium.send("Runtime.evaluate", self.session, expression=code)["result"]

    def make(self, move):
        self.evaluate(f"({MAKE_MOVE})({json.dumps(move)})")

    def read(self):
        """The whole page, but for random ids, the machine's number and its neighbors' in links."""
        page = re.sub(UUID, "UUID", self.evaluate(READ_PAGE)["value"] or "")
        for offset in (-1, 0, 1):
            page = re.sub(rf"(No\. |&amp;no=){self.serial + offset}\b", rf"\1N{offset:+}", page)
        return page


def drawn_after(tabs, before, are_alike):
    """Waits for both pages to be redrawn, to be still, and to be alike or not, as is expected."""
    deadline, pages = time.monotonic() + PATIENCE, None
    while time.monotonic() < deadline:
        time.sleep(0.1)
        previous, pages = pages, [tab.read() for tab in tabs]
        is_still = pages == previous and not any("Checking" in page for page in pages)
        if is_still and before not in pages and (pages[0] == pages[1]) == are_alike:
            return pages[0]

    one, other = (page.replace("><", ">\n<").splitlines() for page in pages)
    difference = "\n".join(difflib.unified_diff(one, other, n=0, lineterm=""))
    sys.exit(f"The pages differ:\n{difference}" if difference else "The pages didn't change.")


def compare(tabs, moves):
    page = drawn_after(tabs, "", are_alike=True)

    # Giving up has to part them, which shows that the secrets differ and that this can see it.
    for move in [*moves, "Give up", "Break them"]:
        print(f"  {move}", flush=True)
        for tab in tabs:
            tab.make(move)
        page = drawn_after(tabs, page, are_alike=move != "Break them")


class Files(http.server.SimpleHTTPRequestHandler):
    def log_message(self, *_):
        pass


def main():
    files = functools.partial(Files, directory=os.environ["SITE"])
    server = http.server.ThreadingHTTPServer(("127.0.0.1", 0), files)
    threading.Thread(target=server.serve_forever, daemon=True).start()
    site = f"http://127.0.0.1:{server.server_port}"

    with (
        tempfile.TemporaryDirectory(ignore_cleanup_errors=True) as profile,
        contextlib.closing(Chromium(profile)) as chromium,
    ):
        for level, one, other, moves in TWINS:
            print(f"{level} {one} and {other}", flush=True)
            compare([Tab(chromium, site, level, serial) for serial in (one, other)], moves)


main()

"""Opens the built site in Chromium, for the browser settings that Stet's page tests can't change."""
import contextlib
import functools
import http.server
import json
import os
import shutil
import subprocess
import tempfile
import threading


class QuietFiles(http.server.SimpleHTTPRequestHandler):
    def log_message(self, *_):
        pass


@contextlib.contextmanager
def open_browser():
    """Serves SITE, and gives a Browser that has a profile of its own. Both stop afterward."""
    program = os.environ.get("CHROME_PATH") or os.environ.get("CHROME") or shutil.which("chromium")
    files = functools.partial(QuietFiles, directory=os.environ["SITE"])
    with http.server.ThreadingHTTPServer(("127.0.0.1", 0), files) as server:
        threading.Thread(target=server.serve_forever, daemon=True).start()
        with tempfile.TemporaryDirectory(ignore_cleanup_errors=True) as profile:
            # Chromium reads commands from descriptor 3, and answers on 4.
            with subprocess.Popen(
                ["sh", "-c", 'exec "$@" 3<&0 4>&1 >/dev/null 2>&1', "sh", program or "google-chrome",
                 "--headless", "--no-sandbox", "--hide-scrollbars", "--remote-debugging-pipe",
                 f"--user-data-dir={profile}"],
                stdin=subprocess.PIPE, stdout=subprocess.PIPE,
            ) as process:
                try:
                    yield Browser(process, f"http://127.0.0.1:{server.server_port}/")
                finally:
                    process.terminate()
                    server.shutdown()


class Browser:
    def __init__(self, process, address):
        self.process, self.address = process, address
        self.last_id, self.unread = 0, b""

    def send(self, method, params, **session):
        self.last_id += 1
        command = {"id": self.last_id, "method": method, "params": params, **session}
        self.process.stdin.write(json.dumps(command).encode() + b"\0")
        self.process.stdin.flush()
        while True:
            reply = self.receive()
            if reply.get("id") == self.last_id:
                assert "result" in reply, reply
                return reply["result"]

    def receive(self):
        while b"\0" not in self.unread:
            more = self.process.stdout.read1()
            assert more, "Chromium has stopped"
            self.unread += more
        message, self.unread = self.unread.split(b"\0", 1)
        return json.loads(message)


class Tab:
    """A tab with this window and default type."""

    def __init__(self, browser, width, height, type_size=16, pixel_ratio=1):
        self.browser = browser
        target = browser.send("Target.createTarget", {"url": "about:blank"})
        self.session = browser.send("Target.attachToTarget", {**target, "flatten": True})
        self.send("Emulation.setDeviceMetricsOverride",
                  width=width, height=height, deviceScaleFactor=pixel_ratio, mobile=False)
        self.type_size = type_size
        self.load()

    def send(self, method, **params):
        return self.browser.send(method, params, **self.session)

    def run(self, function, *arguments):
        """Calls a JavaScript function in the page, and returns its result."""
        call = f"({function})(...{json.dumps(arguments)})"
        reply = self.send("Runtime.evaluate", expression=call, awaitPromise=True, returnByValue=True)
        assert "exceptionDetails" not in reply, reply
        return reply["result"].get("value")

    def settle(self):
        """Waits until the page is drawn, and skips to the end of its entrances."""
        self.run("""async () => {
            do await new Promise(requestAnimationFrame); while (!document.querySelector("main"));
            await new Promise(requestAnimationFrame);
            for (const animation of document.getAnimations())
                if (animation.effect.getComputedTiming().endTime < Infinity) animation.finish();
        }""")

    def load(self):
        self.send("Page.navigate", url=self.browser.address)
        self.settle()
        self.send("Page.setFontSizes", fontSizes={"standard": self.type_size})
        self.settle()

    def open_game(self, number, moves):
        saved = json.dumps({"number": number, "moves": moves, "starts": 1})
        self.run("saved => { localStorage.clear(); localStorage.registry = saved }", saved)
        self.load()

    def press(self, label):
        """Presses the control that has this label, in the open dialog if there is one."""
        self.run("""label => [...(document.querySelector(":modal") ?? document).querySelectorAll("button, summary")]
            .find(it => (it.ariaLabel ?? it.textContent.trim()) == label).click()""", label)
        self.settle()

    def tickets(self):
        """The queue, as each ticket's witch and animal are named in a saved game."""
        return self.run("""() => [...document.querySelectorAll("[role=tab]")]
            .map(tab => [...tab.querySelectorAll("[data-who]")].map(it => it.dataset.who))""")

    def call(self, ticket):
        self.run("at => document.querySelectorAll('[role=tab]')[at].click()", ticket - 1)
        self.settle()


def solving(tickets):
    """Moves that ask every question and make every challenge, and so uncover every bond."""
    witches, animals = zip(*tickets)
    moves = []
    for people, suspects in [(witches, animals), (animals, witches)]:
        for who in people:
            for topic in ["manner", "fear", "appetite"]:
                moves.append({"ask": [who, {"habit": topic}]})
                moves += [{"challenge": {"who": who, "topic": topic, "suspect": it}} for it in suspects]
    return moves

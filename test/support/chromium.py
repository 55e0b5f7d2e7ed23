"""Drives the built page in Chromium, for what a page test can't show: the pages that a browser
keeps for Back, sound, the window's focus, the right button, real workers, and a real clock."""
import contextlib
import fcntl
import functools
import http.server
import json
import os
import select
import shutil
import subprocess
import sys
import tempfile
import threading
import time
import urllib.parse

KEPT_GAME = "localStorage['snakes-over-the-rungs/game']"


class Site(http.server.SimpleHTTPRequestHandler):
    def do_GET(self):
        self.server.is_answering.wait()
        with contextlib.suppress(ConnectionError):
            super().do_GET()

    def end_headers(self):
        self.send_header("Cache-Control", "no-cache")
        super().end_headers()

    def log_message(self, *_):
        pass


class Tab:
    def __init__(self, browser):
        self.browser = browser
        self.target = browser.call("Target.createTarget", url="about:blank")["targetId"]
        attached = browser.call("Target.attachToTarget", targetId=self.target, flatten=True)
        self.session = attached["sessionId"]
        self.call("Page.enable")
        self.resize(1000, 860)

    def call(self, method, **params):
        return self.browser.call(method, self.session, **params)

    def resize(self, width, height):
        self.call("Emulation.setDeviceMetricsOverride",
                  width=width, height=height, deviceScaleFactor=1, mobile=False)

    def before_each_page(self, script):
        self.call("Page.addScriptToEvaluateOnNewDocument", source=script)

    def run(self, script):
        answer = self.call("Runtime.evaluate", expression=script, returnByValue=True)
        if "exceptionDetails" in answer:
            raise RuntimeError(answer["result"]["description"])
        return answer["result"].get("value")

    def wait_for(self, script):
        deadline = time.monotonic() + 60
        while time.monotonic() < deadline:
            # There's no page to ask while one gives way to the next.
            with contextlib.suppress(RuntimeError):
                if self.run(f"Boolean({script})"):
                    return
            time.sleep(0.02)
        raise AssertionError(f"never true: {script}")

    def load(self, method, **params):
        self.run("window.isOld = true; onpageshow = onpopstate = () => isOld = false")
        self.call(method, **params)
        self.wait_for("!window.isOld && document.readyState == 'complete'")

    def visit(self, address):
        self.load("Page.navigate", url=urllib.parse.urljoin(self.browser.origin, address))

    def reload(self):
        self.load("Page.reload")

    def history(self):
        """The tab's history, by how many steps each page is from this one."""
        history = self.call("Page.getNavigationHistory")
        return {i - history["currentIndex"]: entry for i, entry in enumerate(history["entries"])}

    def go(self, steps):
        """Presses Back for -1, and Forward for 1."""
        self.load("Page.navigateToHistoryEntry", entryId=self.history()[steps]["id"])

    def close(self):
        self.browser.call("Target.closeTarget", targetId=self.target)

    def press_space(self):
        for kind in ["keyDown", "keyUp"]:
            self.call("Input.dispatchKeyEvent", type=kind, key=" ", code="Space")

    def texts(self, selector):
        return self.run(f"[...document.querySelectorAll({selector!r})].map(it => it.textContent)")

    def mouse(self, kind, x, y, button="left"):
        self.call("Input.dispatchMouseEvent", type=kind, button=button, clickCount=1, x=x, y=y)

    def click(self, label):
        button = f"""[...document.querySelectorAll('button')]
            .find(it => (it.ariaLabel ?? it.textContent) == {label!r})"""
        self.wait_for(button)
        box = self.run(f"{button}.getBoundingClientRect().toJSON()")
        for kind in ["mousePressed", "mouseReleased"]:
            self.mouse(kind, box["x"] + box["width"] / 2, box["y"] + box["height"] / 2)

    def start_game(self, mode):
        self.click("New game")
        self.click(mode)

    def let_go(self, *aim):
        self.wait_for("document.querySelector('.toss').ariaDisabled == 'false'")
        self.run(f"""document.querySelectorAll('[type=range]').forEach((slider, i) => {{
            slider.value = {list(aim)}[i]
            for (const kind of ['input', 'change'])
                slider.dispatchEvent(new Event(kind, {{ bubbles: true }}))
        }})""")
        self.click("Toss")

    def toss(self, *aim):
        thrown = len(self.texts(".thrown"))
        self.let_go(*aim)
        self.wait_for(f"document.querySelectorAll('.thrown').length > {thrown}")


class Browser:
    """A Chromium with nothing saved, and a server for the site that's in $SITE."""

    def __init__(self):
        program = os.environ.get("CHROME_PATH") or shutil.which("chromium")
        if not program:
            sys.exit("Put Chromium on the PATH, or name it in CHROME_PATH.")

        site = functools.partial(Site, directory=os.environ["SITE"])
        self.server = http.server.ThreadingHTTPServer(("127.0.0.1", 0), site)
        self.server.is_answering = threading.Event()
        self.server.is_answering.set()
        self.origin = f"http://127.0.0.1:{self.server.server_port}"
        threading.Thread(target=self.server.serve_forever, daemon=True).start()

        # Chromium takes commands on descriptor 3, and answers on 4.
        (commands, self.commands), (self.answers, answers) = os.pipe(), os.pipe()

        def connect():
            ends = [fcntl.fcntl(end, fcntl.F_DUPFD_CLOEXEC, 5) for end in (commands, answers)]
            os.dup2(ends[0], 3)
            os.dup2(ends[1], 4)

        self.profile = tempfile.mkdtemp()
        self.process = subprocess.Popen(
            [program, "--headless", "--no-sandbox", "--remote-debugging-pipe",
             f"--user-data-dir={self.profile}"],
            preexec_fn=connect, close_fds=False, stderr=subprocess.DEVNULL)
        os.close(commands)
        os.close(answers)
        self.unread, self.calls = b"", 0

    def __enter__(self):
        return self

    def __exit__(self, *_):
        os.close(self.commands)  # Chromium takes this as its cue to quit.
        self.process.wait()
        os.close(self.answers)
        self.server.shutdown()
        shutil.rmtree(self.profile, ignore_errors=True)

    def call(self, method, session=None, **params):
        self.calls += 1
        command = {"id": self.calls, "method": method, "params": params}
        if session:
            command["sessionId"] = session
        os.write(self.commands, json.dumps(command).encode() + b"\0")
        while True:
            while b"\0" not in self.unread:
                is_ready = select.select([self.answers], [], [], 60)[0]
                more = is_ready and os.read(self.answers, 1 << 16)
                assert more, f"Chromium didn't answer {method}"
                self.unread += more
            text, self.unread = self.unread.split(b"\0", 1)
            answer = json.loads(text)
            if answer.get("id") == self.calls:
                if "error" in answer:
                    raise RuntimeError(answer["error"]["message"])
                return answer["result"]

    def open(self, address="/"):
        tab = Tab(self)
        tab.visit(address)
        return tab


def expect(seen, wanted):
    assert seen == wanted, f"\n  wanted {wanted}\n  seen   {seen}"

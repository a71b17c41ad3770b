"""Works the built page as a person does, through Chromium's DevTools protocol.

It's for what a page test can't do, such as to set the page gliding or to hear the real speaker.
"""
import json
import os
import pathlib
import select
import sys
import time

HERE = pathlib.Path(__file__).resolve().parent
PHONE = (390, 844)

# A kick, a snare and a hat on the first step.
THREE_DRUMS = "#song=AXgAAAkEBgcCAQEAA2AAAWEAAWIAAQ"


def expect(is_true, what):
    if not is_true:
        sys.exit(f"Expected that {what}.")


def until(condition, what):
    deadline = time.monotonic() + 60
    while not condition():
        expect(time.monotonic() < deadline, what)
        time.sleep(0.02)


def labeled(label):
    """A JavaScript expression for the control that has this label."""
    return f"""[...document.querySelectorAll("button, input, select")].find(
        (it) => (it.ariaLabel ?? it.textContent.trim()) === {json.dumps(label)})"""


def css(selector):
    return f"document.querySelector({json.dumps(selector)})"


def line(start, right, down):
    return [(start[0] + right * i / 8, start[1] + down * i / 8) for i in range(9)]


class Tab:
    def __init__(self, process, address):
        self.process, self.address = process, address
        self.unread, self.last_id, self.session, self.context = b"", 0, {}, None
        self.attach()

    def attach(self, **context):
        target = self.call("Target.createTarget", url="about:blank", **context)
        self.session = self.call("Target.attachToTarget", **target, flatten=True)

    def send(self, method, **params):
        self.last_id += 1
        message = {"id": self.last_id, "method": method, "params": params, **self.session}
        self.process.stdin.write(json.dumps(message).encode() + b"\0")
        self.process.stdin.flush()

    def call(self, method, **params):
        self.send(method, **params)
        while True:
            while b"\0" not in self.unread:
                is_ready = select.select([self.process.stdout], [], [], 120)[0]
                expect(is_ready, f"Chromium answers {method}")
                more = os.read(self.process.stdout.fileno(), 65536)
                expect(more, "Chromium is still running")
                self.unread += more
            text, self.unread = self.unread.split(b"\0", 1)
            reply = json.loads(text)
            if reply.get("id") == self.last_id:
                expect("result" in reply, f"{method} works, and not {reply}")
                return reply["result"]

    def ask(self, expression, **options):
        reply = self.call(
            "Runtime.evaluate",
            expression=expression, awaitPromise=True, returnByValue=True, **options,
        )
        if "exceptionDetails" in reply:
            sys.exit(f"{expression} threw {reply['exceptionDetails']['exception']['description']}")
        return reply["result"].get("value")

    def run(self, script):
        """Opens the page, adds page.js and a script to it, and returns what its check() does."""
        self.visit()
        for name in ["page.js", script]:
            self.ask((HERE / name).read_text())

        # The browser makes no sound until there's been a gesture, and a script's clicks are none.
        return self.ask("check()", userGesture=True)

    def resize(self, width, height):
        is_phone = (width, height) == PHONE
        self.call("Emulation.setTouchEmulationEnabled", enabled=is_phone, maxTouchPoints=5)
        self.call(
            "Emulation.setDeviceMetricsOverride",
            width=width, height=height, deviceScaleFactor=0, mobile=is_phone,
        )

    def visit(self, fragment=""):
        self.call("Page.navigate", url=self.address + fragment)
        until(lambda: self.has(css("#cells")), "the page opens")

    def start_afresh(self, size):
        """Opens the page in a new private window, where nothing is saved yet."""
        self.session = {}
        if self.context:
            self.call("Target.disposeBrowserContext", **self.context)
        self.context = self.call("Target.createBrowserContext")
        self.attach(**self.context)
        self.resize(*size)
        self.visit()

    def drawn(self):
        self.ask("new Promise((done) => requestAnimationFrame(() => requestAnimationFrame(done)))")

    def has(self, element):
        return self.ask(f"Boolean({element})")

    def box(self, element):
        return self.ask(f"{element}.getBoundingClientRect().toJSON()")

    def middle(self, element):
        box = self.box(element)
        return box["x"] + box["width"] / 2, box["y"] + box["height"] / 2

    def show(self, element):
        self.ask(f'{element}.scrollIntoView({{ block: "center" }})')
        self.drawn()

    def activate(self, element):
        """Presses a button without a pointer, wherever it is."""
        until(lambda: self.has(element), f"there's {element}")
        self.call("Runtime.evaluate", expression=f"{element}.click()", userGesture=True)
        self.drawn()

    def choose_tune(self, title):
        for label in ["Tunes", title]:
            self.activate(labeled(label))

    def lost_count(self):
        return self.ask(css("#lost-count") + ".textContent")

    def can_undo(self):
        return not self.ask(labeled("Undo") + ".disabled")

    def undo_all(self):
        """Returns how many steps there were."""
        steps = 0
        while self.can_undo():
            self.activate(labeled("Undo"))
            steps += 1
        return steps

    def move_mouse(self, point):
        self.call("Input.dispatchMouseEvent", type="mouseMoved", x=point[0], y=point[1])

    def click(self, point, at=None):
        self.move_mouse(point)
        for kind in ["mousePressed", "mouseReleased"]:
            self.call(
                "Input.dispatchMouseEvent",
                type=kind, x=point[0], y=point[1], button="left", clickCount=1,
                timestamp=at or time.time(),
            )

    def press(self, key, code):
        for kind in ["rawKeyDown", "keyUp"]:
            self.call("Input.dispatchKeyEvent", type=kind, key=key, windowsVirtualKeyCode=code)

    def touch(self, kind, *points, at=None):
        """Doesn't wait for the page, since a finger doesn't."""
        fingers = [{"x": x, "y": y, "id": i} for i, (x, y) in enumerate(points)]
        self.send(
            "Input.dispatchTouchEvent",
            type="touch" + kind, touchPoints=fingers, timestamp=at or time.time(),
        )

    def stroke(self, path, seconds):
        """Puts a finger on the path's first point, and takes it through the rest."""
        began = time.time()
        self.touch("Start", path[0], at=began)
        for i, point in enumerate(path[1:], 1):
            at = began + seconds * i / (len(path) - 1)
            time.sleep(max(0, at - time.time()))
            self.touch("Move", point, at=at)
        return began + seconds

    def flick(self, start, right, down):
        self.touch("End", at=self.stroke(line(start, right, down), 0.08))

    def tap(self, point):
        began = time.time()
        self.touch("Start", point, at=began)
        time.sleep(0.04)
        self.touch("End", at=began + 0.04)

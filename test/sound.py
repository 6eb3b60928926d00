#!/usr/bin/env python3
"""Plays the built page in a Chromium that's been made strict about sound.

A page test can't see whether a call was made during a gesture, so this drives the browser itself.
"""
import functools
import http.server
import json
import os
import re
import shutil
import signal
import subprocess
import sys
import tempfile
import threading
import time

# Sound stays suspended unless it's started or resumed while a person's own event is being handled.
# `tones` says whether each tone could be heard.
STRICT_SOUND = """
window.contexts = [];
window.tones = [];

let gesture;
for (const type of ["click", "keydown", "pointerup", "touchend"]) {
  addEventListener(type, event => { if (event.isTrusted) gesture = event; }, true);
}
const isInGesture = () => gesture && gesture.eventPhase !== Event.NONE;

window.AudioContext = class extends AudioContext {
  state = "suspended";
  isAllowed = false;

  constructor() {
    super();
    contexts.push(this);
    this.resume();
  }

  resume() {
    if (!isInGesture()) return new Promise(() => {});
    this.isAllowed = true;
    return new Promise(done => setTimeout(done)).then(() => {
      if (this.isAllowed) this.state = "running";
    });
  }

  async suspend() {
    this.isAllowed = false;
    this.state = "suspended";
  }
};

const start = OscillatorNode.prototype.start;
OscillatorNode.prototype.start = function (when) {
  tones.push(this.context.isAllowed);
  start.call(this, when);
};
"""


class Page:
    """One tab, by way of the DevTools protocol."""

    def __init__(self, chromium, address):
        self.chromium, self.address, self.last_id, self.session = chromium, address, 0, {}
        target = self.send("Target.createTarget", url="about:blank")
        self.session = self.send("Target.attachToTarget", flatten=True, **target)
        self.send("Page.enable")
        self.send("Page.addScriptToEvaluateOnNewDocument", source="{" + STRICT_SOUND + "}")
        self.send("Page.addScriptToEvaluateOnNewDocument", source="localStorage.clear()")

    def send(self, method, **params):
        self.last_id += 1
        request = {"id": self.last_id, "method": method, "params": params, **self.session}
        self.chromium.stdin.write(json.dumps(request).encode() + b"\0")
        self.chromium.stdin.flush()
        while (reply := self.receive()).get("id") != self.last_id:
            pass
        assert "result" in reply and "exceptionDetails" not in reply["result"], reply
        return reply["result"]

    def receive(self):
        message = bytearray()
        while (byte := self.chromium.stdout.read(1)) != b"\0":
            assert byte, "Chromium has stopped"
            message += byte
        return json.loads(message)

    def run(self, code):
        return self.send("Runtime.evaluate", expression=code, returnByValue=True,
                         awaitPromise=True)["result"].get("value")

    def text(self, selector):
        return self.run(f"document.querySelector('{selector}')?.textContent ?? ''")

    def wait_until(self, condition):
        deadline = time.monotonic() + 60
        while not self.run(f"Boolean({condition})"):
            assert time.monotonic() < deadline, f"gave up waiting for {condition}"
            time.sleep(0.05)

    def settle(self):
        self.run("new Promise(done => requestAnimationFrame(() => requestAnimationFrame(done)))")
        self.wait_until("!document.querySelector('.message').textContent.includes('is running')")

    def open_first_job(self):
        self.send("Page.navigate", url=f"{self.address}/?puzzle=job-1")
        self.wait_until("document.querySelector('.tank')")
        self.settle()

    def press(self, *keys):
        for key in keys:
            for kind in ["keyDown", "keyUp"]:
                self.send("Input.dispatchKeyEvent", type=kind, key=key)

    def mouse(self, start, end):
        for kind, point in [("mousePressed", start), ("mouseMoved", end), ("mouseReleased", end)]:
            self.send("Input.dispatchMouseEvent", type=kind, button="left", clickCount=1, **point)

    def finger(self, start, end):
        for kind, points in [("touchStart", [start]), ("touchMove", [end]), ("touchEnd", [])]:
            self.send("Input.dispatchTouchEvent", type=kind, touchPoints=points)

    def middle_of(self, selector):
        box = self.run(f"document.querySelector('{selector}').getBoundingClientRect().toJSON()")
        return {"x": box["x"] + box["width"] / 2, "y": box["y"] + box["height"] / 2}

    def toggle_sound(self):
        button = self.middle_of("nav [aria-pressed]")
        self.mouse(button, button)

    def suspend_sound(self):
        self.run("contexts.forEach(context => context.suspend()); tones.length = 0")

    def tones(self):
        self.settle()
        return self.run("tones.splice(0)")

    def expect_sound(self, case):
        tones = self.tones()
        assert tones and all(tones), f"{case}: {sum(tones)} of {len(tones)} tones could be heard"
        states = self.run("contexts.map(context => context.state)")
        assert states == ["running"], f"{case}: the sound is {states}"


def find_notches(page):
    """A point at each notch of tank B, found by carrying an end up it and reading the forecast."""
    page.open_first_job()
    page.press("e")
    label, heights = page.middle_of(".tank:nth-child(2)"), {}
    for y in range(int(label["y"]), 0, -10):
        page.send("Input.dispatchMouseEvent", type="mouseMoved", x=label["x"], y=y)
        if found := re.match(r"In tank B, notch (\d)", page.text(".message")):
            heights.setdefault(int(found[1]), []).append(y)
    return {notch: {"x": label["x"], "y": sum(ys) / len(ys)} for notch, ys in heights.items()}


def check_first_move(page):
    page.open_first_job()
    page.press("e", "ArrowUp", "Enter")
    page.expect_sound("the first move")


def check_sound_off(page):
    page.open_first_job()
    page.toggle_sound()
    page.press("e", "ArrowUp", "Enter")
    assert page.tones() == [] and page.run("contexts.length") == 0, "Sound off wasn't silent"
    assert page.text(".win h3") == "Solved in 1 move"


def check_every_way_to_move(page):
    at = find_notches(page)
    ways = {
        "keys": lambda a, b: page.press("e", *["ArrowDown"] * a, *["ArrowUp"] * b, "Enter"),
        "a mouse's drag": lambda a, b: page.mouse(at[a], at[b]),
        "two clicks": lambda a, b: [page.mouse(at[notch], at[notch]) for notch in (a, b)],
        "a finger's drag": lambda a, b: page.finger(at[a], at[b]),
        "two taps": lambda a, b: [page.finger(at[notch], at[notch]) for notch in (a, b)],
    }

    for way, move in ways.items():
        page.open_first_job()
        for kind, start, end in [("first", 1, 3), ("refused", 3, 0), ("winning", 3, 2)]:
            move(start, end)
            page.expect_sound(f"a {kind} move by {way}")
            page.suspend_sound()
        assert page.text(".win h3") == "Solved in 2 moves"


def check_sound_turned_on_later(page):
    page.open_first_job()
    page.toggle_sound()
    page.press("e", "ArrowUp", "Enter")
    page.toggle_sound()
    assert page.run("contexts[0]?.isAllowed"), "turning Sound on didn't start it"

    for away, back in [("z", "y"), ("r", "z")]:
        page.press(away)
        page.settle()
        page.suspend_sound()
        page.press(back)
        page.expect_sound(f"a win that {back} brings back")


def check_suspended_midway(page):
    """Tones that waited for a suspended sound would all blare out at the next move."""
    page.open_first_job()
    page.run("addEventListener('keyup', () => setTimeout(() => contexts[0]?.suspend()))")
    page.press("e", "ArrowUp", "Enter")
    assert all(page.tones()), "tones were left waiting"
    assert page.run("contexts[0].state") == "suspended"


def check_trial(page):
    """A trial's move has its sounds, but a won game that's waiting isn't cheered again."""
    page.open_first_job()
    page.press("e", "ArrowUp", "Enter")
    for_a_win = len(page.tones())
    for button in ["nav button", "[aria-label=Workshop]", ".tools .primary"]:
        page.run(f"document.querySelector('{button}').click()")
        page.settle()

    page.suspend_sound()
    page.press("e", "ArrowUp", "Enter")
    tones = page.tones()
    assert tones == [True] * (for_a_win - 4), f"a trial had {len(tones)} of {for_a_win} tones"


CHECKS = [check_first_move, check_sound_off, check_every_way_to_move, check_sound_turned_on_later,
          check_suspended_midway, check_trial]


class QuietHandler(http.server.SimpleHTTPRequestHandler):
    def log_message(self, *_):
        pass


def start_chromium(profile):
    names = [os.environ.get("CHROME"), os.environ.get("CHROME_PATH"),
             "chrome-headless-shell", "chromium", "chromium-browser", "google-chrome"]
    program = next((name for name in names if name and shutil.which(name)), None)
    assert program, "this needs Chromium, on PATH or at CHROME_PATH"

    # It takes requests on file 3 and replies on file 4. It only ever loads this project's page.
    return subprocess.Popen(
        ["sh", "-c", 'exec "$@" 3<&0 4>&1 >/dev/null 2>&1', "sh", program, "--headless",
         "--no-sandbox", "--disable-gpu", "--disable-background-networking", "--mute-audio",
         "--remote-debugging-pipe", "--window-size=1000,800", f"--user-data-dir={profile}"],
        stdin=subprocess.PIPE, stdout=subprocess.PIPE)


def main():
    signal.signal(signal.SIGALRM, lambda *_: sys.exit("the browser stopped answering"))
    signal.alarm(300)
    handler = functools.partial(QuietHandler, directory=os.environ["SITE"])
    server = http.server.ThreadingHTTPServer(("127.0.0.1", 0), handler)
    threading.Thread(target=server.serve_forever, daemon=True).start()

    with tempfile.TemporaryDirectory(ignore_cleanup_errors=True) as profile:
        chromium = start_chromium(profile)
        try:
            page = Page(chromium, f"http://127.0.0.1:{server.server_port}")
            for check in CHECKS:
                check(page)
        finally:
            chromium.terminate()
            chromium.wait()


if __name__ == "__main__":
    main()

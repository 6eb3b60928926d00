#!/usr/bin/env python3
"""Plays the built page in a Chromium that's been made strict about sound.

A page test can't see whether a call was made during a gesture, so this drives the browser itself.
"""
import re

from chromium import Tab, run_checks

# Sound stays suspended unless it's started or resumed while a person's own event is being handled.
# `tones` says whether each tone could be heard.
STRICT_SOUND = """
window.contexts = [];
window.tones = [];

let gesture;
for (const type of ["click", "keydown", "pointerup", "touchend"]) {
  addEventListener(type, event => { if (event.isTrusted) gesture = event; }, true);
}
const isInGesture = () => gesture && gesture.eventPhase !== Event.NONE;

window.AudioContext = class extends AudioContext {
  state = "suspended";
  isAllowed = false;

  constructor() {
    super();
    contexts.push(this);
    this.resume();
  }

  resume() {
    if (!isInGesture()) return new Promise(() => {});
    this.isAllowed = true;
    return new Promise(done => setTimeout(done)).then(() => {
      if (this.isAllowed) this.state = "running";
    });
  }

  async suspend() {
    this.isAllowed = false;
    this.state = "suspended";
  }
};

const start = OscillatorNode.prototype.start;
OscillatorNode.prototype.start = function (when) {
  tones.push(this.context.isAllowed);
  start.call(this, when);
};
"""


class Page(Tab):
    def __init__(self, browser, context):
        super().__init__(browser, context)
        self.run_before_each_load(STRICT_SOUND)
        self.run_before_each_load("localStorage.clear()")

    def open_first_job(self):
        self.visit("/?puzzle=job-1")

    def mouse(self, start, end):
        for kind, point in [("mousePressed", start), ("mouseMoved", end), ("mouseReleased", end)]:
            self.send("Input.dispatchMouseEvent", type=kind, button="left", clickCount=1, **point)

    def finger(self, start, end):
        for kind, points in [("touchStart", [start]), ("touchMove", [end]), ("touchEnd", [])]:
            self.send("Input.dispatchTouchEvent", type=kind, touchPoints=points)

    def middle_of(self, selector):
        box = self.run(f"document.querySelector('{selector}').getBoundingClientRect().toJSON()")
        return {"x": box["x"] + box["width"] / 2, "y": box["y"] + box["height"] / 2}

    def toggle_sound(self):
        button = self.middle_of("nav [aria-pressed]")
        self.mouse(button, button)

    def suspend_sound(self):
        self.run("contexts.forEach(context => context.suspend()); tones.length = 0")

    def tones(self):
        self.settle()
        return self.run("tones.splice(0)")

    def expect_sound(self, case):
        tones = self.tones()
        assert tones and all(tones), f"{case}: {sum(tones)} of {len(tones)} tones could be heard"
        states = self.run("contexts.map(context => context.state)")
        assert states == ["running"], f"{case}: the sound is {states}"


def find_notches(page):
    """A point at each notch of tank B, found by carrying an end up it and reading the forecast."""
    page.open_first_job()
    page.press("e")
    label, heights = page.middle_of(".tank:nth-child(2)"), {}
    for y in range(int(label["y"]), 0, -10):
        page.send("Input.dispatchMouseEvent", type="mouseMoved", x=label["x"], y=y)
        if found := re.match(r"In tank B, notch (\d)", page.text(".message")):
            heights.setdefault(int(found[1]), []).append(y)
    return {notch: {"x": label["x"], "y": sum(ys) / len(ys)} for notch, ys in heights.items()}


def check_first_move(page):
    page.open_first_job()
    page.press("e", "ArrowUp", "Enter")
    page.expect_sound("the first move")


def check_sound_off(page):
    page.open_first_job()
    page.toggle_sound()
    page.press("e", "ArrowUp", "Enter")
    assert page.tones() == [] and page.run("contexts.length") == 0, "Sound off wasn't silent"
    assert page.text(".win h3") == "Solved in 1 move"


def check_every_way_to_move(page):
    at = find_notches(page)
    ways = {
        "keys": lambda a, b: page.press("e", *["ArrowDown"] * a, *["ArrowUp"] * b, "Enter"),
        "a mouse's drag": lambda a, b: page.mouse(at[a], at[b]),
        "two clicks": lambda a, b: [page.mouse(at[notch], at[notch]) for notch in (a, b)],
        "a finger's drag": lambda a, b: page.finger(at[a], at[b]),
        "two taps": lambda a, b: [page.finger(at[notch], at[notch]) for notch in (a, b)],
    }

    for way, move in ways.items():
        page.open_first_job()
        for kind, start, end in [("first", 1, 3), ("refused", 3, 0), ("winning", 3, 2)]:
            move(start, end)
            page.expect_sound(f"a {kind} move by {way}")
            page.suspend_sound()
        assert page.text(".win h3") == "Solved in 2 moves"


def check_sound_turned_on_later(page):
    page.open_first_job()
    page.toggle_sound()
    page.press("e", "ArrowUp", "Enter")
    page.toggle_sound()
    assert page.run("contexts[0]?.isAllowed"), "turning Sound on didn't start it"

    for away, back in [("z", "y"), ("r", "z")]:
        page.press(away)
        page.settle()
        page.suspend_sound()
        page.press(back)
        page.expect_sound(f"a win that {back} brings back")


def check_suspended_midway(page):
    """Tones that waited for a suspended sound would all blare out at the next move."""
    page.open_first_job()
    page.run("addEventListener('keyup', () => setTimeout(() => contexts[0]?.suspend()))")
    page.press("e", "ArrowUp", "Enter")
    assert all(page.tones()), "tones were left waiting"
    assert page.run("contexts[0].state") == "suspended"


def check_trial(page):
    """A trial's move has its sounds, but a won game that's waiting isn't cheered again."""
    page.open_first_job()
    page.press("e", "ArrowUp", "Enter")
    for_a_win = len(page.tones())
    for button in ["nav button", "[aria-label=Workshop]", ".tools .primary"]:
        page.run(f"document.querySelector('{button}').click()")
        page.settle()

    page.suspend_sound()
    page.press("e", "ArrowUp", "Enter")
    tones = page.tones()
    assert tones == [True] * (for_a_win - 4), f"a trial had {len(tones)} of {for_a_win} tones"


CHECKS = [check_first_move, check_sound_off, check_every_way_to_move, check_sound_turned_on_later,
          check_suspended_midway, check_trial]

if __name__ == "__main__":
    run_checks(CHECKS, Page)

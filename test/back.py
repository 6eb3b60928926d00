#!/usr/bin/env python3
"""Goes Back and Forward in Chromium, which wakes an earlier visit just as it was left.

A page test loads that visit afresh, so this drives the browser itself.
"""
import itertools
import random

from chromium import Tab, run_checks

JOB_1, JOB_5 = "1. Opening time", "5. Hold it high"
ARROWS = ["ArrowLeft", "ArrowRight", "ArrowUp", "ArrowDown", "ArrowDown"]


class Page(Tab):
    def __init__(self, browser, context):
        super().__init__(browser, context)
        self.run_before_each_load("""
            addEventListener("pageshow", event => arrival = event.persisted ? "woken" : "loaded");
            addEventListener("popstate", () => window.arrival ??= "stayed");""")

    def go(self, steps):
        """Goes through the history, and returns how it arrived."""
        history = self.send("Page.getNavigationHistory")
        entry = history["entries"][history["currentIndex"] + steps]
        self.run("arrival = null")
        self.send("Page.navigateToHistoryEntry", entryId=entry["id"])
        self.wait_until("window.arrival && document.querySelector('.tank')")
        self.settle()
        return self.run("arrival")

    def wake(self, steps):
        assert self.go(steps) == "woken", "this needs a Chromium that has a back/forward cache"

    def saved(self):
        """This leaves out the keys that Stet keeps for itself."""
        entries = self.run("Object.entries(localStorage)")
        return {key: text for key, text in entries if not key.startswith("stet:")}

    def show(self):
        """Only the tab in front has frames."""
        self.send("Page.bringToFront")

    def address(self):
        return self.run("location.search")

    def reload(self):
        self.visit(self.address())

    def move(self, start, end):
        """Moves an end of a shop's only hose by keys, as from "C4" to "C1"."""
        ends = self.texts(".hose button")
        other = ends[1 - ends.index(start)]
        low, high = sorted([start[0], end[0]])
        tanks = ord(high) - ord(low) - (low < other[0] < high)
        self.click(start)
        self.press(*["ArrowRight" if end > start else "ArrowLeft"] * tanks)
        self.press(*["ArrowDown"] * 4, *["ArrowUp"] * int(end[1]), "Enter")
        self.settle()

    def cups(self):
        return ", ".join(label.split()[0] for label in self.texts(".cups"))

    def expect(self, title, standing):
        shown = (self.text("h2"), f"{self.cups()}, Moves {self.text('.moves dd')}")
        assert shown == (title, standing), f"it shows {shown}, and not {(title, standing)}"


def check_game(page):
    page.visit("/?puzzle=job-5")
    page.visit("/?puzzle=job-3")
    page.click("Puzzles", JOB_5)
    page.move("C4", "C1")
    page.move("A4", "B4")
    page.wake(-1)
    page.expect(JOB_5, "4, 3, 1, Moves 2")
    page.click("Undo")
    page.expect(JOB_5, "4, 2, 2, Moves 1")
    page.wake(1)
    page.expect(JOB_5, "4, 2, 2, Moves 1")
    page.reload()
    page.expect(JOB_5, "4, 2, 2, Moves 1")


def check_game_solved_meanwhile(page):
    page.visit("/?puzzle=job-1")
    page.move("B1", "B3")
    page.expect(JOB_1, "4, 6, Moves 1")
    page.visit("/?puzzle=job-2")
    page.click("Puzzles", JOB_1)
    page.move("B3", "B2")
    page.wake(-1)
    page.expect(JOB_1, "2, 8, Moves 0")
    page.click("Puzzles")
    assert len(page.texts(".jobs .tile:first-child .earned")) == 2


def check_draft(page, first_visit=("Puzzles", "Workshop")):
    page.visit("/?puzzle=job-3")
    page.click(*first_visit)
    assert page.cups() == "2, 4, 13"
    page.visit("/")
    page.click("Puzzles", "Workshop", "Add a tank", "Add a tank")
    page.wake(-1)
    page.click("Puzzles", "Workshop")
    assert page.cups() == "2, 4, 13, 0, 0", f"the draft has {page.cups()}"
    page.click("Add a hose")
    page.reload()
    page.click("Puzzles", "Workshop", "Hoses")
    assert page.cups() == "2, 4, 13, 0, 0" and len(page.texts(".hose")) == 2


def check_draft_left_in_a_trial(page):
    check_draft(page, ("Puzzles", "Workshop", "Try it"))


def check_tabs_side_by_side(first):
    first.visit("/?puzzle=job-5")
    second = Page(first.browser, first.context)
    second.visit("/?puzzle=job-5")
    second.move("C4", "C1")
    second.expect(JOB_5, "4, 2, 2, Moves 1")
    first.show()
    first.settle()
    first.expect(JOB_5, "2, 2, 4, Moves 0")


def play(page, rng):
    """The page may refuse some of these moves, and may be left while the water runs."""
    for _ in range(3):
        page.press(*["e"] * rng.randint(1, 2), *rng.choices(ARROWS, k=rng.randint(1, 3)), "Enter")


def build(page, rng):
    page.click("Puzzles", "Workshop", rng.choice(["Add a tank", "Add a hose"]))


def try_the_draft(page, rng):
    page.click("Puzzles", "Workshop", "Try it")
    play(page, rng)


def finish_a_shop(page, rng):
    page.click("Puzzles", JOB_1, "Puzzles", "Workshop", "Copy the open puzzle", "Try it")
    page.move("B1", rng.choice(["B2", "B3"]))
    page.click("Finish", "Open the shop")


def win(page, _):
    page.click("Puzzles", JOB_1)
    page.press("r", "e", "ArrowUp", "Enter")


DOINGS = [play, play, build, try_the_draft, finish_a_shop, win,
          lambda page, _: page.press("z"), lambda page, _: page.click("Sound")]
LAST_DOINGS = [lambda page: None, lambda page: page.press("e"), lambda page: page.click("Puzzles")]


def tour(page):
    """All that the page shows as it stands, then in Puzzles, and then in the Workshop."""
    screens = []
    for buttons in [[], ["Puzzles"], ["Workshop", "Hoses"]]:
        page.click(*buttons)
        screens.append(page.run("""document.body.innerText + [...document.querySelectorAll(
            "button, [role=img]")].map(it => [it.ariaLabel, it.ariaPressed])"""))
    page.click("Leave")
    return screens


def check_any_return(page):
    """Whatever was going on, and whoever saved since, coming back is like opening a new tab."""
    rng = random.Random(1)
    page.visit("/?puzzle=job-3")
    page.click("Puzzles", "Workshop", "Leave")
    other = Page(page.browser, page.context)

    # A new `#` stays within the visit, and a longer query begins another.
    for turn, (mark, steps, last) in enumerate(itertools.product("#&", [-1, 1], LAST_DOINGS)):
        page.show()
        if steps == 1:
            page.visit(f"{page.address()}{mark}{turn}")
        rng.choice(DOINGS)(page, rng)
        last(page)
        address = page.address()
        if steps == 1:
            page.go(-1)
        else:
            page.visit(f"{address}{mark}{turn}")

        other.show()
        other.visit(address)
        for doing in rng.sample(DOINGS, 2):
            doing(other, rng)

        saved = other.saved()
        page.show()
        page.go(steps)
        assert page.saved() == saved, f"turn {turn}: coming back changed what's saved"
        shown = tour(page)
        other.show()
        other.visit(address)
        for here, there in zip(shown, tour(other)):
            assert here == there, f"turn {turn}: it shows {here!r}, and a new tab {there!r}"


CHECKS = [check_game, check_game_solved_meanwhile, check_draft, check_draft_left_in_a_trial,
          check_tabs_side_by_side, check_any_return]

if __name__ == "__main__":
    run_checks(CHECKS, Page)

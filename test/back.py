#!/usr/bin/env python3
"""Goes Back and Forward in Chromium, which wakes an earlier visit just as it was left.

A page test loads that visit afresh, so this drives the browser itself.
"""
from chromium import Tab, run_checks

JOB_1, JOB_5 = "1. Opening time", "5. Hold it high"


class Page(Tab):
    def __init__(self, browser, context):
        super().__init__(browser, context)
        self.run_before_each_load("addEventListener('pageshow', e => window.wasWoken = e.persisted)")

    def go(self, steps):
        """Goes through the history, and returns whether that woke a visit that had been left."""
        history = self.send("Page.getNavigationHistory")
        entry = history["entries"][history["currentIndex"] + steps]
        self.run("window.wasWoken = undefined")
        self.send("Page.navigateToHistoryEntry", entryId=entry["id"])
        self.wait_until("window.wasWoken !== undefined && document.querySelector('.tank')")
        self.settle()
        return self.run("wasWoken")

    def wake(self, steps):
        assert self.go(steps), "this needs a Chromium that has a back/forward cache"

    def reload(self):
        self.visit(self.run("location.search"))

    def move(self, start, end):
        """Moves an end of a shop's only hose by keys, as from "C4" to "C1"."""
        ends = self.texts(".hose button")
        other = ends[1 - ends.index(start)]
        low, high = sorted([start[0], end[0]])
        tanks = ord(high) - ord(low) - (low < other[0] < high)
        self.click(start)
        self.press(*["ArrowRight" if end > start else "ArrowLeft"] * tanks)
        self.press(*["ArrowDown"] * 4, *["ArrowUp"] * int(end[1]), "Enter")
        self.settle()

    def cups(self):
        return ", ".join(label.split()[0] for label in self.texts(".cups"))

    def expect(self, title, standing):
        shown = (self.text("h2"), f"{self.cups()}, Moves {self.text('.moves dd')}")
        assert shown == (title, standing), f"it shows {shown}, and not {(title, standing)}"


def check_game(page):
    page.visit("/?puzzle=job-5")
    page.visit("/?puzzle=job-3")
    page.click("Puzzles", JOB_5)
    page.move("C4", "C1")
    page.move("A4", "B4")
    page.wake(-1)
    page.expect(JOB_5, "4, 3, 1, Moves 2")
    page.click("Undo")
    page.expect(JOB_5, "4, 2, 2, Moves 1")
    page.wake(1)
    page.expect(JOB_5, "4, 2, 2, Moves 1")
    page.reload()
    page.expect(JOB_5, "4, 2, 2, Moves 1")


def check_game_solved_meanwhile(page):
    page.visit("/?puzzle=job-1")
    page.move("B1", "B3")
    page.expect(JOB_1, "4, 6, Moves 1")
    page.visit("/?puzzle=job-2")
    page.click("Puzzles", JOB_1)
    page.move("B3", "B2")
    page.wake(-1)
    page.expect(JOB_1, "2, 8, Moves 0")
    page.click("Puzzles")
    assert len(page.texts(".jobs .tile:first-child .earned")) == 2


def check_draft(page, first_visit=("Puzzles", "Workshop")):
    page.visit("/?puzzle=job-3")
    page.click(*first_visit)
    assert page.cups() == "2, 4, 13"
    page.visit("/")
    page.click("Puzzles", "Workshop", "Add a tank", "Add a tank")
    page.wake(-1)
    page.click("Puzzles", "Workshop")
    assert page.cups() == "2, 4, 13, 0, 0", f"the draft has {page.cups()}"
    page.click("Add a hose")
    page.reload()
    page.click("Puzzles", "Workshop", "Hoses")
    assert page.cups() == "2, 4, 13, 0, 0" and len(page.texts(".hose")) == 2


def check_draft_left_in_a_trial(page):
    check_draft(page, ("Puzzles", "Workshop", "Try it"))


def check_tabs_side_by_side(first):
    first.visit("/?puzzle=job-5")
    second = Page(first.browser, first.context)
    second.visit("/?puzzle=job-5")
    second.move("C4", "C1")
    second.expect(JOB_5, "4, 2, 2, Moves 1")
    first.send("Page.bringToFront")
    first.settle()
    first.expect(JOB_5, "2, 2, 4, Moves 0")


CHECKS = [check_game, check_game_solved_meanwhile, check_draft, check_draft_left_in_a_trial,
          check_tabs_side_by_side]

if __name__ == "__main__":
    run_checks(CHECKS, Page)

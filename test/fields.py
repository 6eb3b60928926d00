#!/usr/bin/env python3
"""Checks that fields show their values whole. A page test can't see what a select cuts off."""
from chromium import Tab, run_checks

# These have both sides of each breakpoint, in all the windows that the page fits.
WINDOWS = [(width, height)
           for width in [320, 380, 381, 420, 421, 567, 568, 640, 641, 900, 901, 1920]
           for height in [320, 480, 481, 560, 561] if width >= 568 or height >= 480]

# Left to itself, a select is just as wide as its widest option needs.
CUT_OFF = """[...document.querySelectorAll("select")].filter(field => {
  const unsqueezed = field.cloneNode(true);
  unsqueezed.style.cssText = "position: fixed; width: max-content; min-width: 0; max-width: none";
  field.after(unsqueezed);
  const needed = unsqueezed.getBoundingClientRect().width;
  unsqueezed.remove();
  const box = field.getBoundingClientRect();
  return box.width < needed - 0.05 || box.left < 0 || box.right > innerWidth;
}).map(field => field.labels[0].firstChild.textContent)"""


class Page(Tab):
    def choose(self, label, value):
        self.run(f"""{{
            const field = [...document.querySelectorAll("select")]
                .find(it => it.labels[0].firstChild.textContent === "{label}");
            field.value = "{value}";
            field.dispatchEvent(new Event("change", {{bubbles: true}}));
        }}""")
        self.settle()

    def values(self):
        return self.run("[...document.querySelectorAll('option:checked')].map(it => it.text)")

    def expect_whole_values(self, windows, has_touch):
        assert self.values(), "there are no fields"
        self.send("Emulation.setTouchEmulationEnabled", enabled=has_touch)
        self.wait_until(f"matchMedia('(pointer: coarse)').matches == {int(has_touch)}")
        for width, height in windows:
            self.send("Emulation.setDeviceMetricsOverride", width=width, height=height,
                      deviceScaleFactor=1, mobile=False)
            self.wait_until(f"innerWidth == {width} && innerHeight == {height}")
            cut_off = self.run(CUT_OFF)
            assert not cut_off, f"{cut_off} are cut off at {width} by {height}, {has_touch=}"


def check_longest_values(page):
    page.visit("/?puzzle=job-3")
    page.click("Puzzles", "Workshop", "C")
    assert page.values() == ["4", "5", "3", "13", "goldfish"]
    for label, value in [("Shelf", 0), ("Cups", 15), ("Resident", "angelfish")]:
        page.choose(label, value)
    assert page.values() == ["0", "5", "3", "15", "angelfish"] and page.texts(".cups")[2] == "15"
    page.expect_whole_values([(1366, 768), (1000, 700), (800, 600)], has_touch=False)
    page.expect_whole_values([(820, 1100), (568, 320), (320, 480)], has_touch=True)


def expect_whole_values_everywhere(page):
    for has_touch in [False, True]:
        page.expect_whole_values(WINDOWS, has_touch)


def check_workshop(page):
    page.visit("/?puzzle=job-10")
    page.click("Puzzles", "Workshop")
    expect_whole_values_everywhere(page)


def check_swap(page):
    page.visit("/?puzzle=job-1")
    page.click("Puzzles", "Workshop", "B")
    page.choose("Resident", "angelfish")
    page.click("Try it")
    page.press("e", "ArrowUp", "ArrowUp", "Enter")
    page.click("Finish", "Open the shop", "Puzzles", "Swap a fish")
    assert "B: angelfish" in page.texts("option")
    expect_whole_values_everywhere(page)


CHECKS = [check_longest_values, check_workshop, check_swap]

if __name__ == "__main__":
    run_checks(CHECKS, Page)

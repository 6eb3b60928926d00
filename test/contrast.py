#!/usr/bin/env python3
"""Reads the page's pixels with forced colors on, which a page test can't turn on."""
import collections
import functools
import json

from chromium import Tab, run_checks

# For each word or icon of the elements, how bright its pixels are, row by row.
MEASURE = """async (png, selector) => {
  const file = new Blob([Uint8Array.from(atob(png), char => char.charCodeAt())]);
  const picture = await createImageBitmap(file);
  const pen = new OffscreenCanvas(picture.width, picture.height).getContext("2d");
  pen.drawImage(picture, 0, 0);
  const linear = byte => byte <= 10 ? byte / 3294 : ((byte / 255 + 0.055) / 1.055) ** 2.4;
  const rowsIn = box => Array.from({length: box.height}, (_, y) => {
    const bytes = [...pen.getImageData(box.x, box.y + y, box.width, 1).data].map(linear);
    return Array.from({length: bytes.length / 4},
      (_, x) => 0.2126 * bytes[4 * x] + 0.7152 * bytes[4 * x + 1] + 0.0722 * bytes[4 * x + 2]);
  });
  const partsOf = node => {
    if (node instanceof HTMLElement) return [...node.childNodes].flatMap(partsOf);
    const range = new Range();
    range.selectNode(node);
    const box = range.getBoundingClientRect();
    if (box.width < 4) return [];
    if (box.bottom > innerHeight) throw new Error(`${node.textContent} is outside the picture`);
    return [[node.textContent || "an icon", rowsIn(box)]];
  };
  const top = [...document.querySelectorAll("dialog[open]")].at(-1) ?? document;
  return [...top.querySelectorAll(selector)].flatMap(partsOf);
}"""

SOUND, OPEN_TILE = "nav [aria-pressed]", ".tile[aria-current]"


def contrast(one, other):
    """The ratio by which WCAG asks for 4.5 in text, and 3 in anything else."""
    return (max(one, other) + 0.05) / (min(one, other) + 0.05)


class Label:
    def __init__(self, name, rows):
        pixels = [pixel for row in rows for pixel in row]
        self.name, self.contrast = name, contrast(min(pixels), max(pixels))
        self.ground = collections.Counter(rows[0]).most_common(1)[0][0]
        self.is_solid = contrast(self.ground, rows[len(rows) // 2][len(rows[0]) // 2]) >= 3


class Page(Tab):
    def force_colors(self, theme):
        self.theme = theme
        self.send("Emulation.setDeviceMetricsOverride", width=660, height=960,
                  deviceScaleFactor=1, mobile=False)
        self.send("Emulation.setEmulatedMedia", features=[
            {"name": "forced-colors", "value": "active"},
            {"name": "prefers-color-scheme", "value": theme},
            {"name": "prefers-reduced-motion", "value": "reduce"}])

    def labels(self, selector):
        self.run("document.getAnimations().forEach(it => it.finish())")
        png = self.send("Page.captureScreenshot")["data"]
        parts = self.run(f"({MEASURE})('{png}', {json.dumps(selector)})")
        assert parts, f"nothing shows for {selector}"
        return [Label(*part) for part in parts]

    def expect_readable(self, selector):
        faint = [label.name for label in self.labels(selector) if label.contrast < 4.5]
        assert not faint, f"in a {self.theme} theme, these can't be read: {faint}"

    def expect_all_readable(self):
        """Reads every control with the pointer away from it, and then over it."""
        root = self.send("DOM.getDocument")["root"]["nodeId"]
        self.send("CSS.enable")
        buttons = self.send("DOM.querySelectorAll", nodeId=root, selector="button")["nodeIds"]
        for states in [[], ["hover"]]:
            for button in buttons:
                self.send("CSS.forcePseudoState", nodeId=button, forcedPseudoClasses=states)
            self.expect_readable("button, .hose small")
        self.send("CSS.disable")

    def expect_stars(self, selector, counts):
        """An earned star is solid, and any other is an outline."""
        self.expect_readable(selector)
        solid = [star.is_solid for star in self.labels(selector)]
        assert solid == [star < count for count in counts for star in range(3)], solid

    def ground(self, selector):
        return self.labels(selector)[0].ground


def check_sound_and_open_puzzle(page, theme):
    page.force_colors(theme)
    page.visit("/?puzzle=job-12")
    page.expect_readable(SOUND)
    while_on = page.ground(SOUND)
    page.click("Sound")
    page.expect_readable(SOUND)
    assert contrast(while_on, page.ground(SOUND)) >= 3, "Sound looks the same on and off"

    page.click("Puzzles")
    assert page.texts(OPEN_TILE) == ["12. Closing time"]
    page.expect_readable(OPEN_TILE)
    assert contrast(page.ground(OPEN_TILE), page.ground(".tile")) >= 3, "no puzzle stands out"


def check_every_screen(page, theme):
    page.force_colors(theme)
    page.visit("/?puzzle=job-6")
    page.expect_all_readable()
    page.press("e", "e", "e", "e")
    page.settle()
    page.expect_all_readable()
    held, other = [page.ground(f".hose [aria-pressed={state}]") for state in ["true", "false"]]
    assert contrast(held, other) >= 3, "the held end doesn't stand out"
    page.press("ArrowLeft", *["ArrowDown"] * 3, "Enter")
    page.settle()
    assert "filled" in page.texts(".hose small")
    page.expect_all_readable()

    for button in ["Help", "Close", "Puzzles", "Workshop", "Hoses", "Try it"]:
        page.click(button)
        page.expect_all_readable()
    page.press("e", "ArrowDown", "ArrowDown", "Enter")
    for button in ["Finish", "Open the shop", "Puzzles", "Swap a fish"]:
        page.click(button)
        page.expect_all_readable()


def check_disabled(page, theme):
    page.force_colors(theme)
    page.visit("/?puzzle=job-1")
    page.press("e", "ArrowUp", "Enter")
    page.settle()
    ink = {label.name: label.contrast for label in page.labels(".tools button")}
    assert ink["Undo"] > ink["Hint"] + 3, f"after a win, Hint should be the fainter: {ink}"


def check_stars(page, theme):
    page.force_colors(theme)
    page.run_before_each_load("""localStorage.scores = '{"stars":{"job-2":1,"job-3":3}}'""")
    page.visit("/?puzzle=job-1")
    for keys in [["ArrowUp", "ArrowUp"], ["ArrowDown"]]:
        page.press("e", *keys, "Enter")
        page.settle()
    page.expect_all_readable()
    page.expect_stars(".win .stars", [2])
    page.click("Puzzles")
    page.expect_stars(".jobs .stars", [2, 1, 3] + [0] * 9)


CHECKS = [check_sound_and_open_puzzle, check_every_screen, check_disabled, check_stars]

if __name__ == "__main__":
    run_checks([functools.partial(check, theme=theme)
                for theme in ["light", "dark"] for check in CHECKS], Page)

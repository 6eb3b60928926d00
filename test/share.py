#!/usr/bin/env python3
"""Presses Share in a browser that refuses to copy, which a page test can't arrange."""
from chromium import run_checks

REFUSE_TO_COPY = """
navigator.clipboard.writeText = () => Promise.reject(new DOMException("", "NotAllowedError"));
"""


def check_refusal(page):
    page.run_before_each_load(REFUSE_TO_COPY)
    page.visit("/?puzzle=small-77")
    page.click("Share")
    page.wait_until("document.querySelector('.toast')")
    said = page.text(".toast")
    assert "This browser wouldn't copy the link. The address bar has it." in said, said
    assert page.run("location.search") == "?puzzle=small-77"


if __name__ == "__main__":
    run_checks([check_refusal])

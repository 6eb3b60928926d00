"""Drives the built page in Chromium, for the scripts here, which check what a page test can't."""
import functools
import http.server
import json
import os
import shutil
import signal
import subprocess
import sys
import tempfile
import threading
import time


class Browser:
    """Chromium, by way of the DevTools protocol."""

    def __init__(self, process, address):
        self.process, self.address, self.last_id = process, address, 0

    def send(self, method, session={}, **params):
        self.last_id += 1
        request = {"id": self.last_id, "method": method, "params": params, **session}
        self.process.stdin.write(json.dumps(request).encode() + b"\0")
        self.process.stdin.flush()
        while (reply := self.receive()).get("id") != self.last_id:
            pass
        assert "result" in reply and "exceptionDetails" not in reply["result"], reply
        return reply["result"]

    def receive(self):
        message = bytearray()
        while (byte := self.process.stdout.read(1)) != b"\0":
            assert byte, "Chromium has stopped"
            message += byte
        return json.loads(message)


class Tab:
    """A new tab. Tabs that have the same context share what's saved."""

    def __init__(self, browser, context):
        self.browser, self.context = browser, context
        target = browser.send("Target.createTarget", url="about:blank", **context)
        self.session = browser.send("Target.attachToTarget", flatten=True, **target)
        self.send("Page.enable")

    def send(self, method, **params):
        return self.browser.send(method, self.session, **params)

    def run(self, code):
        return self.send("Runtime.evaluate", expression=code, returnByValue=True,
                         awaitPromise=True)["result"].get("value")

    def run_before_each_load(self, code):
        self.send("Page.addScriptToEvaluateOnNewDocument", source="{" + code + "}")

    def text(self, selector):
        return self.run(f"document.querySelector('{selector}')?.textContent ?? ''")

    def texts(self, selector):
        return self.run(f"[...document.querySelectorAll('{selector}')].map(it => it.textContent)")

    def wait_until(self, condition):
        deadline = time.monotonic() + 60
        while not self.run(f"Boolean({condition})"):
            assert time.monotonic() < deadline, f"gave up waiting for {condition}"
            time.sleep(0.05)

    def settle(self):
        self.run("new Promise(done => requestAnimationFrame(() => requestAnimationFrame(done)))")
        self.wait_until("!document.querySelector('.message').textContent.includes('is running')")

    def visit(self, address):
        self.send("Page.navigate", url=self.browser.address + address)
        self.wait_until("document.querySelector('.tank')")
        self.settle()

    def click(self, *labels):
        for label in labels:
            self.run(f"""[...document.querySelectorAll("button")]
                .find(it => [it.ariaLabel, it.textContent].includes({json.dumps(label)}))
                .click()""")
            self.settle()

    def press(self, *keys):
        for key in keys:
            for kind in ["keyDown", "keyUp"]:
                self.send("Input.dispatchKeyEvent", type=kind, key=key)


class QuietHandler(http.server.SimpleHTTPRequestHandler):
    def log_message(self, *_):
        pass


def start_chromium(profile):
    names = [os.environ.get("CHROME"), os.environ.get("CHROME_PATH"),
             "chrome-headless-shell", "chromium", "chromium-browser", "google-chrome"]
    program = next((name for name in names if name and shutil.which(name)), None)
    assert program, "this needs Chromium, on PATH or at CHROME_PATH"

    # It takes requests on file 3 and replies on file 4. It only ever loads this project's page.
    return subprocess.Popen(
        ["sh", "-c", 'exec "$@" 3<&0 4>&1 >/dev/null 2>&1', "sh", program, "--headless",
         "--no-sandbox", "--disable-gpu", "--disable-background-networking", "--mute-audio",
         "--remote-debugging-pipe", "--window-size=1000,800", f"--user-data-dir={profile}"],
        stdin=subprocess.PIPE, stdout=subprocess.PIPE)


def run_checks(checks, tab_class=Tab):
    """Gives each check a new tab, with nothing saved."""
    signal.signal(signal.SIGALRM, lambda *_: sys.exit("the browser stopped answering"))
    signal.alarm(300)
    handler = functools.partial(QuietHandler, directory=os.environ["SITE"])
    server = http.server.ThreadingHTTPServer(("127.0.0.1", 0), handler)
    threading.Thread(target=server.serve_forever, daemon=True).start()

    with tempfile.TemporaryDirectory(ignore_cleanup_errors=True) as profile:
        process = start_chromium(profile)
        try:
            browser = Browser(process, f"http://127.0.0.1:{server.server_port}")
            for check in checks:
                context = browser.send("Target.createBrowserContext")
                check(tab_class(browser, context))
                browser.send("Target.disposeBrowserContext", **context)
        finally:
            process.terminate()
            process.wait()

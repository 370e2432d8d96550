"""Drives the built site in Chromium, for what a page test can't emulate."""
import contextlib
import functools
import http.server
import json
import os
import shutil
import subprocess
import tempfile
import threading
import time


class QuietHandler(http.server.SimpleHTTPRequestHandler):
    def log_message(self, *_):
        pass


class Tab:
    def __init__(self, process, origin):
        self.process, self.origin = process, origin
        self.calls, self.unread, self.session = 0, b"", {}
        target = self.call("Target.createTarget", url="about:blank")["targetId"]
        self.session = self.call("Target.attachToTarget", targetId=target, flatten=True)

    def call(self, method, **params):
        self.calls += 1
        request = {"id": self.calls, "method": method, "params": params, **self.session}
        self.process.stdin.write(json.dumps(request).encode() + b"\0")
        self.process.stdin.flush()
        while True:
            while b"\0" not in self.unread:
                chunk = self.process.stdout.read1()
                assert chunk, "Chromium has gone"
                self.unread += chunk
            message, self.unread = self.unread.split(b"\0", 1)
            reply = json.loads(message)
            if reply.get("id") == self.calls:
                assert "result" in reply, reply
                return reply["result"]

    def run(self, function, *arguments):
        """Calls a JavaScript function in the page, and gives its result."""
        source = f"({function})(...{json.dumps(arguments)})"
        reply = self.call("Runtime.evaluate", expression=source, awaitPromise=True, returnByValue=True)
        assert "exceptionDetails" not in reply, reply
        return reply["result"].get("value")

    def count(self, selector):
        return self.run("selector => document.querySelectorAll(selector).length", selector)

    def wait_for(self, selector):
        deadline = time.monotonic() + 60
        while self.count(selector) == 0:
            assert time.monotonic() < deadline, f"{selector} never came"
            time.sleep(0.05)

    def send(self, selector, method):
        """Clicks or focuses an element once it's there."""
        self.wait_for(selector)
        self.run("(selector, method) => document.querySelector(selector)[method]()", selector, method)

    def open_with(self, save):
        self.call("Page.navigate", url=f"{self.origin}/no-such-page")
        self.wait_for("body:not(:has(.page)) h1")
        self.call("Storage.clearDataForOrigin", origin=self.origin, storageTypes="all")
        self.run("text => localStorage.setItem('heats-in-the-kelp', text)", json.dumps(save))
        self.call("Page.navigate", url=self.origin)
        self.wait_for(".token")


@contextlib.contextmanager
def open_tab(site):
    handler = functools.partial(QuietHandler, directory=site)
    server = http.server.ThreadingHTTPServer(("127.0.0.1", 0), handler)
    threading.Thread(target=server.serve_forever, daemon=True).start()
    with tempfile.TemporaryDirectory(ignore_cleanup_errors=True) as profile:
        command = [
            os.environ.get("CHROME_PATH") or shutil.which("chromium") or "google-chrome",
            "--headless",
            "--remote-debugging-pipe",
            f"--user-data-dir={profile}",
            # Root can't have Chromium's sandbox, and only this site is opened.
            *(["--no-sandbox"] if os.geteuid() == 0 else []),
        ]

        # Chromium listens on descriptor 3 and answers on 4, and it quits when they close.
        process = subprocess.Popen(
            ["sh", "-c", 'exec "$@" 3<&0 4>&1 >/dev/null 2>&1', "sh", *command],
            stdin=subprocess.PIPE,
            stdout=subprocess.PIPE,
        )
        try:
            tab = Tab(process, f"http://127.0.0.1:{server.server_port}")
            tab.call("Emulation.setFocusEmulationEnabled", enabled=True)
            yield tab
        finally:
            process.stdin.close()
            process.wait(60)
            server.shutdown()

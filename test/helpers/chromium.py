"""Drives Chromium by its DevTools protocol, for what a scene can't ask: where each letter is drawn,
and how long a screen takes."""
import json
import os
import shutil
import subprocess
import tempfile
from contextlib import contextmanager

from .server import wait_for


@contextmanager
def open_tab(client):
    """Gives a tab that's signed in as this client."""
    program = os.environ.get("CHROME_PATH") or shutil.which("chromium") or "google-chrome"
    with tempfile.TemporaryDirectory(ignore_cleanup_errors=True) as profile:
        # Its sandbox can't start as root, and it opens no page but ours.
        flags = ["--headless", "--no-sandbox", "--disable-background-networking", "--window-size=1280,900"]
        browser = subprocess.Popen(
            # It reads commands from file 3, and answers on file 4.
            ["sh", "-c", 'exec "$@" 3<&0 4>&1 </dev/null >/dev/null 2>&1', "sh", program]
            + [*flags, "--remote-debugging-pipe", f"--user-data-dir={profile}"],
            stdin=subprocess.PIPE,
            stdout=subprocess.PIPE,
        )
        try:
            yield Tab(browser, client)
        finally:
            browser.terminate()
            browser.wait()


class Tab:
    def __init__(self, browser, client):
        self.browser, self.unread, self.last_id, self.session = browser, b"", 0, {}
        target = self.send("Target.createTarget", url="about:blank")
        self.session = self.send("Target.attachToTarget", flatten=True, **target)
        for cookie in filter(None, client.cookie.split("; ")):
            name, value = cookie.split("=", 1)
            self.send("Network.setCookie", name=name, value=value, url=os.environ["URL"])

    def send(self, method, **params):
        self.last_id += 1
        command = {"id": self.last_id, "method": method, "params": params, **self.session}
        self.browser.stdin.write(json.dumps(command).encode() + b"\0")
        self.browser.stdin.flush()
        while (reply := self.receive()).get("id") != self.last_id:
            pass
        assert "result" in reply, reply
        return reply["result"]

    def receive(self):
        while b"\0" not in self.unread:
            more = self.browser.stdout.read1()
            assert more, "Chromium has stopped"
            self.unread += more
        message, self.unread = self.unread.split(b"\0", 1)
        return json.loads(message)

    def run(self, script):
        reply = self.send("Runtime.evaluate", expression=script, awaitPromise=True, returnByValue=True)
        assert "exceptionDetails" not in reply, reply
        return reply["result"].get("value")

    def visit(self, path):
        self.send("Page.navigate", url=os.environ["URL"] + path)
        wait_for(lambda: self.run("document.readyState == 'complete' && !!document.querySelector('h1')"))

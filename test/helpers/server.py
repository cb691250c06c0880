"""Starts the built server with no data, and calls it as the page would."""
import json
import os
import re
import subprocess
import time
import urllib.request
from contextlib import contextmanager
from pathlib import Path

LOG = Path("server.log")
PASSWORD = "a-long-password"


def wait_for(find):
    for _ in range(600):
        if found := find():
            return found
        time.sleep(0.1)
    raise TimeoutError


@contextmanager
def running_server():
    settings = {"SMTP": "log", "ADMIN_EMAIL": "admin@example.com", "ADMIN_PASSWORD": PASSWORD}
    with LOG.open("w") as log:
        server = subprocess.Popen(os.environ["PROGRAM"], env=os.environ | settings, stdout=log, stderr=log)
        try:
            wait_for(lambda: "ready" in LOG.read_text())
            yield
        finally:
            server.terminate()
            server.wait()


class Client:
    def __init__(self):
        self.cookie = ""

    def call(self, name, /, **arguments):
        request = urllib.request.Request(
            f"{os.environ['URL']}/_calls/{name}",
            json.dumps(arguments).encode(),
            {"content-type": "application/json", "cookie": self.cookie},
        )
        with urllib.request.urlopen(request, timeout=60) as reply:
            if cookies := reply.headers.get_all("set-cookie"):
                self.cookie = "; ".join(cookie.split(";")[0] for cookie in cookies)
            return json.loads(reply.read() or "null")


def joined(name, email=None):
    member, email = Client(), email or f"{name}@example.com"
    form = {"name": name, "email": email, "password": PASSWORD}
    member.call("account/join", **form)
    mail = wait_for(lambda: re.search(rf"{email}.*\n.* mail: +(\S+)\n", LOG.read_text()))
    member.call("account/join", code=mail[1], **form)
    return member


def signed_in(name):
    member = Client()
    member.call("account/sign_in", email=f"{name}@example.com", password=PASSWORD)
    return member

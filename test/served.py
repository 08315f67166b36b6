"""What the scripts use to start the built server and call it. It's at PROGRAM, and serves URL."""
import json
import os
import re
import subprocess
import time
import urllib.request
import uuid
from datetime import datetime, timedelta, timezone
from pathlib import Path

LOG = Path("server.log")
PASSWORD = "a long enough password"


def wait_for(find):
    for _ in range(600):
        if found := find():
            return found
        time.sleep(0.1)
    raise SystemExit("Waited a minute in vain. The log ends:\n" + LOG.read_text()[-2000:])


def start_server():
    settings = {**os.environ, "SMTP": "log", "DATA": "data", "ADMIN_EMAIL": "admin@example.com", "ADMIN_PASSWORD": PASSWORD}
    with LOG.open("w") as log:
        return subprocess.Popen([os.environ["PROGRAM"]], env=settings, stdout=log, stderr=log)


def wait_until_ready():
    wait_for(lambda: "listening on" in LOG.read_text())


def logged_mail():
    """Another core's line can land in the middle of a mail, so this leaves the others out."""
    return "".join(line for line in LOG.read_text().splitlines(keepends=True) if " mail: " in line)


class Person:
    def __init__(self, name):
        self.email = f"{name}@example.com"
        self.browser = urllib.request.build_opener(urllib.request.HTTPCookieProcessor())
        self.details = dict(name=name, email=self.email, password=PASSWORD)

    def join(self):
        self.call("account/join", **self.details, code=None)
        return self

    def confirm(self):
        mail = re.escape(self.email) + r".*\n.*mail: +(\S+)\n"
        code = wait_for(lambda: re.search(mail, logged_mail()))[1]
        self.call("account/join", **self.details, code=code)
        return self

    def call(self, export, **arguments):
        headers = {"content-type": "application/json", "idempotency-key": str(uuid.uuid4())}
        request = urllib.request.Request(f"{os.environ['URL']}/_calls/{export}", json.dumps(arguments).encode(), headers)
        with self.browser.open(request, timeout=60) as reply:
            return json.load(reply)


def launch(creator, offer):
    id = creator.call("drafts/create", offer=offer)
    closes_at = (datetime.now(timezone.utc) + timedelta(days=1)).strftime("%Y-%m-%dT%H:%M:%SZ")
    creator.call("drafts/launch", seen=dict(id=id, offer=offer), closes_at=closes_at)
    return dict(id=id, closes_at=closes_at)

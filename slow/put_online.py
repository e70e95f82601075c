#!/usr/bin/env python3
"""Follows README.md's "Putting it online" in a fresh clone of HEAD, through to opening a backup.

It takes minutes, so the gate doesn't run it. Its last lines name the steps that it couldn't try.
"""
import json
import os
import re
import socket
import subprocess
import tempfile
import time
import urllib.request
import uuid
from contextlib import contextmanager
from pathlib import Path

PASSWORD = "a-long-test-password"

with socket.socket() as probe:
    probe.bind(("127.0.0.1", 0))
    PORT = probe.getsockname()[1]
URL = f"http://127.0.0.1:{PORT}"


class Client:
    cookie = ""

    def call(self, export, **arguments):
        headers = {
            "content-type": "application/json",
            "origin": URL,
            "cookie": self.cookie,
            "idempotency-key": str(uuid.uuid4()),
        }
        request = urllib.request.Request(f"{URL}/_calls/{export}", json.dumps(arguments).encode(), headers)
        with urllib.request.urlopen(request, timeout=30) as reply:
            given = reply.headers.get_all("set-cookie", [])
            self.cookie = "; ".join(line.split(";")[0] for line in given) or self.cookie
            return json.load(reply)


def signed_in(name):
    client = Client()
    client.call("account/sign_in", email=f"{name}@example.com", password=PASSWORD)
    return client


def logged(pattern):
    for _ in range(300):
        if found := re.search(pattern, Path("server.log").read_text()):
            return found
        time.sleep(0.1)
    raise AssertionError(f"the server never logged {pattern}:\n{Path('server.log').read_text()}")


@contextmanager
def released_server(**settings):
    settings |= {
        "PORT": str(PORT),
        "STET_BEHIND_PROXY": "none",
        "SMTP": "log",
        "MAIL_FROM": "app@example.com",
        "SITE_URL": URL,
    }
    with open("server.log", "w") as log:
        process = subprocess.Popen(["out/main"], env=os.environ | settings, stdout=log, stderr=log)
    try:
        logged("listening")
        yield
    finally:
        process.terminate()
        process.wait()


def deploy():
    """Returns false if this copy of Stet lacks the tools that `stet deploy` needs."""
    done = subprocess.run(["stet", "deploy", "docker"], capture_output=True, text=True)
    if done.returncode == 3 and "stet-service-files isn't beside this stet" in done.stderr:
        return False
    assert done.returncode == 0, done.stdout + done.stderr
    assert Path("Dockerfile").exists() and Path("out/backup").exists()
    return True


def fill_lab():
    admin = signed_in("admin")
    admin.call("people/invite", name="Aino", email="aino@example.com", role="researcher")
    Client().call("reset/set_password", code=logged(r"/reset#([\w.~-]+)")[1], password=PASSWORD)
    aino = signed_in("aino")
    details = {"title": "Ozone", "method": "", "place": "", "target": "1e-8", "started": "2020-01-01"}
    run = aino.call("runs/start", details=details)
    for step, error in [(100, "1e-2"), (200, "1e-3"), (300, "4e-3")]:
        aino.call("logbook/record", id=run, step=step, error=error)
    aino.call("logbook/record", id=run, step=40, error="2e-3", restart="continued")
    admin.call("requests/ask", seen=admin.call("requests/about", id=run)["position"], text="Is it stuck?")
    return run


def read_lab(run):
    people = [signed_in("admin"), signed_in("aino")]
    return [(it.call("requests/about", id=run), it.call("board/history", id=run)) for it in people]


project = Path(__file__).resolve().parent.parent
with tempfile.TemporaryDirectory() as folder:
    subprocess.run(["git", "clone", "--quiet", project, folder], check=True)
    os.chdir(folder)
    subprocess.run(["stet", "release", "--verify", "--target", "x86_64-linux-gnu"], check=True)
    is_deployed = deploy()

    with released_server(DATA="data", ADMIN_EMAIL="admin@example.com", ADMIN_PASSWORD=PASSWORD):
        run = fill_lab()
        saved = read_lab(run)
        if is_deployed:
            subprocess.run(["out/backup", "--from", "data", "--to", "backup"], check=True)
    subprocess.run(["cp", "-a", "data", "stopped-copy"], check=True)
    os.rename("data", "lost")

    case, history = saved[1]
    assert [reading["step"] for reading in case["run"]["readings"]] == [100, 200, 300, 40]
    assert case["run"]["label"] == "improving" and len(history) == 1
    assert case["may_answer"] and [it["text"] for it in case["messages"]] == ["Is it stuck?"]
    for backup in ["stopped-copy", "backup"] if is_deployed else ["stopped-copy"]:
        with released_server(DATA=backup, DATA_THERE="1"):
            assert read_lab(run) == saved
            signed_in("aino").call("logbook/record", id=run, step=80, error="1e-4")

print("Passed. The Docker image wasn't tried.")
if not is_deployed:
    print("Nor were `stet deploy docker` and out/backup, since this copy of Stet lacks their tools.")

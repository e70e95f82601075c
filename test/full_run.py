#!/usr/bin/env python3
"""Fills a run to its limit on the built server, kills the server, and reads the run back."""
import json
import os
import subprocess
import tempfile
import time
import urllib.error
import urllib.request
import uuid
from contextlib import contextmanager

URL = os.environ["URL"].rstrip("/")
EMAIL, PASSWORD = "admin@example.com", "a-long-test-password"
cookie = ""


def call(export, **arguments):
    global cookie
    headers = {
        "content-type": "application/json",
        "origin": URL,
        "cookie": cookie,
        "idempotency-key": str(uuid.uuid4()),
    }
    request = urllib.request.Request(f"{URL}/_calls/{export}", json.dumps(arguments).encode(), headers)
    with urllib.request.urlopen(request, timeout=30) as reply:
        given = reply.headers.get_all("set-cookie", [])
        cookie = "; ".join(line.split(";")[0] for line in given) or cookie
        return json.load(reply)


@contextmanager
def server(folder):
    settings = {"DATA": f"{folder}/data", "ADMIN_EMAIL": EMAIL, "ADMIN_PASSWORD": PASSWORD}
    process = subprocess.Popen([os.environ["PROGRAM"]], env=os.environ | settings)
    try:
        for _ in range(300):
            try:
                urllib.request.urlopen(f"{URL}/healthz", timeout=5).close()
                break
            except OSError:
                time.sleep(0.1)
        call("account/sign_in", email=EMAIL, password=PASSWORD)
        yield
    finally:
        process.kill()
        process.wait()


with tempfile.TemporaryDirectory() as folder:
    with server(folder):
        details = {"title": "Long", "method": "", "place": "", "target": "1e-8", "started": "2020-01-01"}
        run = call("runs/start", details=details)
        for step in range(1000):
            call("logbook/record", id=run, step=step, error=f"{1 + step % 2},5D-04", note="ä" * 200)
        try:
            call("logbook/record", id=run, step=1000, error="1e-5")
            raise AssertionError("reading 1,001 was accepted")
        except urllib.error.HTTPError as refusal:
            assert "at most 1,000 readings" in json.load(refusal)["message"]

    with server(folder):
        [shown] = call("board/running")
        assert [reading["step"] for reading in shown["readings"]] == list(range(1000))
        assert shown["label"] == "swinging"

#!/usr/bin/env python3
"""Fills two runs to their limits on the built server, kills the server, and reads them back."""
import json
import os
import subprocess
import tempfile
import time
import urllib.error
import urllib.request
import uuid
from contextlib import contextmanager

URL = os.environ["URL"].rstrip("/")
EMAIL, PASSWORD = "admin@example.com", "a-long-test-password"
cookie = ""


def call(export, **arguments):
    global cookie
    headers = {
        "content-type": "application/json",
        "origin": URL,
        "cookie": cookie,
        "idempotency-key": str(uuid.uuid4()),
    }
    request = urllib.request.Request(f"{URL}/_calls/{export}", json.dumps(arguments).encode(), headers)
    with urllib.request.urlopen(request, timeout=30) as reply:
        given = reply.headers.get_all("set-cookie", [])
        cookie = "; ".join(line.split(";")[0] for line in given) or cookie
        return json.load(reply)


@contextmanager
def server(folder):
    settings = {"DATA": f"{folder}/data", "ADMIN_EMAIL": EMAIL, "ADMIN_PASSWORD": PASSWORD}
    process = subprocess.Popen([os.environ["PROGRAM"]], env=os.environ | settings)
    try:
        for _ in range(300):
            try:
                urllib.request.urlopen(f"{URL}/healthz", timeout=5).close()
                break
            except OSError:
                time.sleep(0.1)
        call("account/sign_in", email=EMAIL, password=PASSWORD)
        yield
    finally:
        process.kill()
        process.wait()


with tempfile.TemporaryDirectory() as folder:
    with server(folder):
        details = {"title": "Long", "method": "", "place": "", "target": "1e-8", "started": "2020-01-01"}
        run = call("runs/start", details=details)
        for step in range(1000):
            call("logbook/record", id=run, step=step, error=f"{1 + step % 2},5D-04", note="ä" * 200)
        try:
            call("logbook/record", id=run, step=1000, error="1e-5")
            raise AssertionError("reading 1,001 was accepted")
        except urllib.error.HTTPError as refusal:
            assert "at most 1,000 readings" in json.load(refusal)["message"]

        # Every reading but the first is a restart at the same count, and the last total is a trillion.
        restarted = call("runs/start", details=details)
        marks = [None] + ["new_attempt", "continued", "continued"] * 333
        for i, mark in enumerate(marks):
            call("logbook/record", id=restarted, step=10**9, error=f"{1 + i % 2}e-3", note="ä" * 200, restart=mark)
        try:
            call("logbook/record", id=restarted, step=10**9, error="2e-3", restart="continued")
            raise AssertionError("a repeat was accepted")
        except urllib.error.HTTPError as refusal:
            assert "already recorded" in json.load(refusal)["message"]
        seen = call("board/one", id=restarted)["readings"]
        try:
            change = {"was": seen[0], "now": seen[0] | {"step": 10**9 + 1}}
            call("logbook/correct", id=restarted, reading_id=seen[0]["id"], change=change)
            raise AssertionError("a total passed a trillion")
        except urllib.error.HTTPError as refusal:
            assert "past a trillion" in json.load(refusal)["message"]
        call("logbook/remove", id=restarted, seen=seen[997])

    with server(folder):
        [shown, shown_restarted] = call("board/running")
        assert [reading["step"] for reading in shown["readings"]] == list(range(1000))
        assert shown["label"] == "swinging"
        assert shown_restarted["readings"] == seen[:997] + [seen[998] | {"restart": "new_attempt"}, seen[999]]
        assert shown_restarted["label"] == "improving"
        assert len(call("board/history", id=restarted)) == 999 + 2

#!/usr/bin/env python3
"""Follows README.md's "Putting it online" in a fresh clone of HEAD, through to opening a backup.

It takes minutes, so the gate doesn't run it. Its last lines name the steps that it couldn't try.
"""
import os
import socket
import subprocess
import sys
import tempfile
from pathlib import Path

PROJECT = Path(__file__).resolve().parent.parent
sys.path.insert(0, str(PROJECT / "test"))

from lab_client import FIRST_ADMIN, PASSWORD, serving

with socket.socket() as probe:
    probe.bind(("127.0.0.1", 0))
    PORT = probe.getsockname()[1]


def released_server(**settings):
    settings |= {
        "STET_BEHIND_PROXY": "none",
        "SMTP": "log",
        "MAIL_FROM": "app@example.com",
        "SITE_URL": f"http://127.0.0.1:{PORT}",
    }
    return serving("out/main", PORT, settings)


def deploy():
    """Returns false if this copy of Stet lacks the tools that `stet deploy` needs."""
    done = subprocess.run(["stet", "deploy", "docker"], capture_output=True, text=True)
    if done.returncode == 3 and "stet-service-files isn't beside this stet" in done.stderr:
        return False
    assert done.returncode == 0, done.stdout + done.stderr
    assert Path("Dockerfile").exists() and Path("out/backup").exists()
    return True


def fill_lab(server):
    admin = server.signed_in("admin")
    admin.call("people/invite", name="Aino", email="aino@example.com", role="researcher")
    code = server.logged(r"/reset#([\w.~-]+)")[1]
    server.visitor().call("reset/set_password", code=code, password=PASSWORD)
    aino = server.signed_in("aino")
    run = aino.start_run("Ozone")
    for step, error in [(100, "1e-2"), (200, "1e-3"), (300, "4e-3")]:
        aino.call("logbook/record", id=run, step=step, error=error)
    aino.call("logbook/record", id=run, step=40, error="2e-3", restart="continued")
    admin.call("requests/ask", seen=admin.call("requests/about", id=run)["position"], text="Is it stuck?")
    return run


def read_lab(server, run):
    people = [server.signed_in("admin"), server.signed_in("aino")]
    return [(it.call("requests/about", id=run), it.call("board/history", id=run)) for it in people]


with tempfile.TemporaryDirectory() as folder:
    subprocess.run(["git", "clone", "--quiet", PROJECT, folder], check=True)
    os.chdir(folder)
    subprocess.run(["stet", "release", "--verify", "--target", "x86_64-linux-gnu"], check=True)
    is_deployed = deploy()

    with released_server(DATA="data", **FIRST_ADMIN) as server:
        run = fill_lab(server)
        saved = read_lab(server, run)
        if is_deployed:
            subprocess.run(["out/backup", "--from", "data", "--to", "backup"], check=True)
    subprocess.run(["cp", "-a", "data", "stopped-copy"], check=True)
    os.rename("data", "lost")

    case, history = saved[1]
    assert [reading["step"] for reading in case["run"]["readings"]] == [100, 200, 300, 40]
    assert case["run"]["label"] == "improving" and len(history) == 1
    assert case["may_answer"] and [it["text"] for it in case["messages"]] == ["Is it stuck?"]
    for backup in ["stopped-copy", "backup"] if is_deployed else ["stopped-copy"]:
        with released_server(DATA=backup, DATA_THERE="1") as server:
            assert read_lab(server, run) == saved
            server.signed_in("aino").call("logbook/record", id=run, step=80, error="1e-4")

print("Passed. The Docker image wasn't tried.")
if not is_deployed:
    print("Nor were `stet deploy docker` and out/backup, since this copy of Stet lacks their tools.")

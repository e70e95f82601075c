#!/usr/bin/env python3
"""Fills two runs to their limits on the built server, kills the server, and reads them back."""
import os
import tempfile

from lab_client import FIRST_ADMIN, serving


def built_server(folder):
    settings = FIRST_ADMIN | {"DATA": f"{folder}/data"}
    return serving(os.environ["PROGRAM"], os.environ["PORT"], settings, ends_in_crash=True)


with tempfile.TemporaryDirectory() as folder:
    with built_server(folder) as server:
        admin = server.signed_in("admin")
        run = admin.start_run("Long")
        for step in range(1000):
            admin.call("logbook/record", id=run, step=step, error=f"{1 + step % 2},5D-04", note="ä" * 200)
        assert "at most 1,000 readings" in admin.refusal("logbook/record", id=run, step=1000, error="1e-5")

        # Every reading but the first is a restart at the same count, and the last total is a trillion.
        restarted = admin.start_run("Long")
        marks = [None] + ["new_attempt", "continued", "continued"] * 333
        for i, mark in enumerate(marks):
            admin.call("logbook/record", id=restarted, step=10**9, error=f"{1 + i % 2}e-3", note="ä" * 200, restart=mark)
        repeat = {"step": 10**9, "error": "2e-3", "restart": "continued"}
        assert "already recorded" in admin.refusal("logbook/record", id=restarted, **repeat)

        seen = admin.call("board/one", id=restarted)["readings"]
        change = {"was": seen[0], "now": seen[0] | {"step": 10**9 + 1}}
        assert "past a trillion" in admin.refusal("logbook/correct", id=restarted, reading_id=seen[0]["id"], change=change)
        admin.call("logbook/remove", id=restarted, seen=seen[997])

    with built_server(folder) as server:
        admin = server.signed_in("admin")
        [shown, shown_restarted] = admin.call("board/running")
        assert [reading["step"] for reading in shown["readings"]] == list(range(1000))
        assert shown["label"] == "swinging"
        assert shown_restarted["readings"] == seen[:997] + [seen[998] | {"restart": "new_attempt"}, seen[999]]
        assert shown_restarted["label"] == "improving"
        assert len(admin.call("board/history", id=restarted)) == 999 + 2

"""Starts a built server and calls it, for the scripts in test/ and slow/. It's no script itself."""
import json
import os
import re
import subprocess
import time
import urllib.error
import urllib.request
import uuid
from contextlib import contextmanager
from pathlib import Path

PASSWORD = "a-long-test-password"
FIRST_ADMIN = {"ADMIN_EMAIL": "admin@example.com", "ADMIN_PASSWORD": PASSWORD}


class Client:
    """One person's calls, which share a session."""

    def __init__(self, url):
        self.url = url
        self.cookie = ""

    def call(self, export, **arguments):
        headers = {
            "content-type": "application/json",
            "origin": self.url,
            "cookie": self.cookie,
            "idempotency-key": str(uuid.uuid4()),
        }
        request = urllib.request.Request(f"{self.url}/_calls/{export}", json.dumps(arguments).encode(), headers)
        with urllib.request.urlopen(request, timeout=30) as reply:
            given = reply.headers.get_all("set-cookie", [])
            self.cookie = "; ".join(line.split(";")[0] for line in given) or self.cookie
            return json.load(reply)

    def refusal(self, export, **arguments):
        """Makes a call that has to be refused, and returns the reason."""
        try:
            self.call(export, **arguments)
        except urllib.error.HTTPError as refused:
            return json.load(refused)["message"]
        raise AssertionError(f"{export} accepted {arguments}")

    def start_run(self, title):
        details = {"title": title, "method": "", "place": "", "target": "1e-8", "started": "2020-01-01"}
        return self.call("runs/start", details=details)


class Server:
    def __init__(self, port):
        self.url = f"http://127.0.0.1:{port}"
        self.log = Path("server.log").resolve()

    def visitor(self):
        return Client(self.url)

    def signed_in(self, name):
        client = self.visitor()
        client.call("account/sign_in", email=f"{name}@example.com", password=PASSWORD)
        return client

    def logged(self, pattern):
        """Waits for a match in the server's log, and returns it."""
        for _ in range(300):
            if found := re.search(pattern, self.log.read_text()):
                return found
            time.sleep(0.1)
        raise AssertionError(f"the server never logged {pattern}:\n{self.log.read_text()}")


@contextmanager
def serving(program, port, settings, ends_in_crash=False):
    """Runs the server for the length of a `with`, and keeps its log in the current folder."""
    server = Server(port)
    with server.log.open("w") as log:
        process = subprocess.Popen([program], env=os.environ | settings | {"PORT": str(port)}, stdout=log, stderr=log)
    try:
        server.logged("listening")
        urllib.request.urlopen(f"{server.url}/healthz", timeout=30).close()
        yield server
    except Exception:
        print(f"The server's log ended with:\n{server.log.read_text()[-2000:]}")
        raise
    finally:
        if ends_in_crash:
            process.kill()
        else:
            process.terminate()
        process.wait()

"""Starts the built server and calls it, for the scripts in this folder.

A script runs in an empty folder, with the program's path in PROGRAM and a free port in PORT.
"""
import http.client
import json
import os
import subprocess
import tarfile
import tempfile
from datetime import datetime, timezone

PASSWORD = "a long password"


class Server:
    """A server with data of its own, which is empty or a copy of a store in this folder.

    Use it in a `with` block, which checks at the end that it stops cleanly.
    """

    def __init__(self, saved_store=None):
        self.data = tempfile.mkdtemp(dir=".")
        self.tokens = {}
        if saved_store:
            with tarfile.open(os.path.join(os.path.dirname(__file__), saved_store)) as saved:
                saved.extractall(self.data)

    def __enter__(self):
        self._start()
        return self

    def __exit__(self, failure, *_):
        try:
            if not failure:
                self.process.terminate()
                assert self.process.wait(10) == 0, "the server didn't stop cleanly"
        finally:
            self._kill()

    def kill_and_restart(self):
        self._kill()
        self._start()

    def _start(self):
        registrar = {"REGISTRAR_NAME": "registrar", "REGISTRAR_PASSWORD": PASSWORD}
        env = dict(os.environ, DATA=self.data, **registrar)
        self.process = subprocess.Popen([env["PROGRAM"]], env=env, stdout=subprocess.PIPE)
        assert self.process.stdout.readline(), "the server didn't start"

    def _kill(self):
        self.process.kill()
        self.process.wait()

    def call(self, who, method, path, body=None, status=200):
        headers = {"content-type": "application/json"}
        if who:
            headers["authorization"] = "Bearer " + self.tokens[who]
        connection = http.client.HTTPConnection("127.0.0.1", int(os.environ["PORT"]), timeout=60)
        sent = json.dumps(body or {}) if method != "GET" else None
        connection.request(method, path, sent, headers)
        reply = connection.getresponse()
        text = reply.read()
        connection.close()
        assert reply.status == status, (method, path, reply.status, text[:300])
        return json.loads(text) if text else None

    def every_item(self, who, path):
        """A page of large items is cut short, so this follows `next`."""
        items, cursor = [], ""
        while cursor is not None:
            page = self.call(who, "GET", f"{path}?limit=200&from={cursor}")
            items, cursor = items + page["items"], page["next"]
        return items

    def count(self, who, path):
        return len(self.every_item(who, path))

    def sign_up(self, *names):
        for name in names:
            login = {"name": name, "password": PASSWORD}
            self.tokens[name] = self.call(None, "POST", "/join", login, 201)["token"]

    def log_in(self, *names):
        for name in names:
            login = {"name": name, "password": PASSWORD}
            self.tokens[name] = self.call(None, "POST", "/login", login)["token"]

    def open_campus(self):
        """Ada advises Maya, and Ivan is an instructor. Rita, Sam and Tom help nobody yet."""
        self.log_in("registrar")
        self.sign_up("maya", "ada", "ivan", "rita", "sam", "tom")
        self.call("registrar", "PUT", "/people/ada/position", {"position": "adviser"}, 204)
        self.call("registrar", "PUT", "/people/ivan/position", {"position": "instructor"}, 204)
        self.call("registrar", "PUT", "/students/maya/adviser", {"adviser": "ada"}, 204)


def now():
    """The server's time is in whole milliseconds, so a finer start could still be ahead of it."""
    return datetime.now(timezone.utc).isoformat(timespec="milliseconds")


def moment(text):
    return datetime.fromisoformat(text.replace("Z", "+00:00"))

#!/usr/bin/env python3
"""Checks the built server with real sockets, files and time, and with the largest inputs.

It runs in an empty folder, with the program's path in PROGRAM and a free port in PORT.
"""
import http.client
import json
import os
import subprocess
import tarfile
import time
from datetime import datetime, timedelta, timezone

PASSWORD = "a long password"
tokens = {}


def start(data="data"):
    env = dict(os.environ, DATA=data, REGISTRAR_NAME="registrar", REGISTRAR_PASSWORD=PASSWORD)
    server = subprocess.Popen([env["PROGRAM"]], env=env, stdout=subprocess.PIPE)
    assert server.stdout.readline(), "the server didn't start"
    return server


def call(who, method, path, body=None, status=200):
    headers = {"content-type": "application/json"}
    if who:
        headers["authorization"] = "Bearer " + tokens[who]
    connection = http.client.HTTPConnection("127.0.0.1", int(os.environ["PORT"]), timeout=60)
    connection.request(method, path, json.dumps(body or {}) if method != "GET" else None, headers)
    reply = connection.getresponse()
    text = reply.read()
    connection.close()
    assert reply.status == status, (method, path, reply.status, text[:300])
    return json.loads(text) if text else None


def every_item(who, path):
    """A page of large items is cut short, so this follows `next`."""
    items, cursor = [], ""
    while cursor is not None:
        page = call(who, "GET", f"{path}?limit=200&from={cursor}")
        items, cursor = items + page["items"], page["next"]
    return items


def count(who, path):
    return len(every_item(who, path))


def open_campus():
    login = {"name": "registrar", "password": PASSWORD}
    tokens["registrar"] = call(None, "POST", "/login", login)["token"]
    for name in ["maya", "ada", "ivan", "rita", "tom"]:
        tokens[name] = call(None, "POST", "/join", dict(login, name=name), 201)["token"]
    call("registrar", "PUT", "/people/ada/position", {"position": "adviser"}, 204)
    call("registrar", "PUT", "/people/ivan/position", {"position": "instructor"}, 204)
    call("registrar", "PUT", "/students/maya/adviser", {"adviser": "ada"}, 204)


def grant(percent):
    grants = {"extra_time": {"written": percent}, "rest_seconds": 86400}
    call("ada", "PUT", "/students/maya/grants", dict(grants, reader="rita", tutor="tom"))


def now():
    """The server's time is in whole milliseconds, so a finer start could still be ahead of it."""
    return datetime.now(timezone.utc).isoformat(timespec="milliseconds")


def enter_exam(seconds, section_count=1, question="Explain a buffer."):
    """Enters an exam that starts now, enrolls Maya, and returns the paths of both."""
    section = {"kind": "written", "seconds": seconds, "questions": [question]}
    body = {"title": "Chemistry", "starts_at": now(), "sections": [section] * section_count}
    exam = "/exams/" + call("ivan", "POST", "/exams", body, 201)["id"]
    call("ivan", "PUT", exam + "/sittings/maya", status=201)
    return exam, exam + "/sittings/maya"


def moment(text):
    return datetime.fromisoformat(text.replace("Z", "+00:00"))


def check_a_sitting():
    """Her break outlasts a kill, and her deadline moves by exactly its length."""
    global server
    grant(100)
    exam, hers = enter_exam(3)
    call("maya", "POST", hers + "/begin")
    call("maya", "POST", hers + "/break")
    server.kill()
    server.wait()
    server = start()

    call("maya", "POST", exam + "/questions", status=403)
    sitting = call("maya", "POST", hers + "/resume")
    rested = moment(sitting["stops"][0]["until"]) - moment(sitting["stops"][0]["from"])
    assert moment(sitting["deadline"]) == moment(sitting["began_at"]) + timedelta(seconds=6) + rested

    time.sleep(sitting["seconds_left"] + 0.1)
    call("maya", "POST", exam + "/questions", status=403)
    call("tom", "POST", exam + "/questions", status=403)
    assert call("ivan", "POST", hers + "/close")["deadline"] == sitting["deadline"]
    call("tom", "POST", exam + "/questions", status=403)
    call("ivan", "POST", exam + "/end")
    assert len(call("tom", "POST", exam + "/questions")["sections"]) == 1


def check_a_new_password():
    """It's as long as signing up allows, and a restart doesn't bring back the first one."""
    global server
    longest = "\U0001F511" * 1_024  # 4,096 bytes
    body = {"old_password": PASSWORD, "new_password": longest}
    call(None, "POST", "/join", {"name": "ann", "password": longest + "!"}, 400)
    call("registrar", "POST", "/password", dict(body, new_password=longest + "!"), 400)
    changed = call("registrar", "POST", "/password", body)
    server.kill()
    server.wait()
    server = start()

    call("registrar", "GET", "/me", status=401)
    call(None, "POST", "/login", {"name": "registrar", "password": PASSWORD}, 401)
    call(None, "POST", "/login", {"name": "registrar", "password": longest})
    tokens["registrar"] = changed["token"]


def check_the_largest():
    """The longest exam, with the most stops, colliding with as many others as she may have."""
    grant(1000)
    exam, hers = enter_exam(86400, 100, "q" * 10_000)
    for _ in range(199):
        enter_exam(86400, 100)
    sitting = call("maya", "POST", hers + "/begin")
    assert sitting["working_seconds"] == 100 * 86400 * 11 and len(sitting["collisions"]) == 199
    assert len(call("rita", "POST", exam + "/questions")["sections"]) == 100

    assert count("ada", "/collisions") == 200

    quotas = [("maya", "/break", 200), ("rita", "/failures", 100), ("ivan", "/failures", 100)]
    for who, step, quota in quotas:
        for _ in range(quota):
            call(who, "POST", hers + step)
            call("maya", "POST", hers + "/resume")
        call(who, "POST", hers + step, status=409)
    call("ada", "POST", hers + "/failures", status=409)

    # These also list the sitting that she finished earlier.
    assert count("ada", "/students/maya/sittings") == 201
    assert count("tom", "/students/maya/windows") == 201

    call("ada", "PUT", "/students/maya/reasons", {"text": "r" * 20_000}, 204)
    for _ in range(200):
        call("tom", "POST", "/students/maya/notes", {"text": "n" * 20_000}, 201)
    assert count("maya", "/students/maya/notes") == 200


def check_the_most_held_back():
    """She fills her notes while she's in the middle of as many exams as she may have."""
    exams = ["/exams/" + exam["id"] for exam in every_item("registrar", "/exams")]
    assert len(exams) == 201
    call("maya", "POST", exams[1] + "/sittings/maya/hand-in")
    under_way = exams[2:] + [enter_exam(86400)[0]]
    for exam in under_way:
        call("maya", "POST", exam + "/sittings/maya/begin")
        call("rita", "POST", exam + "/sittings/maya/failures")

    # A new reader sees all of them at once.
    tokens["sam"] = call(None, "POST", "/join", {"name": "sam", "password": PASSWORD}, 201)["token"]
    call("ada", "PUT", "/students/maya/grants", {"reader": "sam", "tutor": "tom"})
    refused = call("ada", "PUT", "/students/maya/grants", {"tutor": "sam"}, 409)
    assert refused["error"] == "tutor_has_seen_exam"
    for _ in range(10_000 - 200):
        call("maya", "POST", "/students/maya/notes", {"text": "n"}, 201)

    for exam in under_way:
        if exam in (under_way[0], under_way[-1]):
            assert count("tom", "/students/maya/notes") == 200
        call("maya", "POST", exam + "/sittings/maya/hand-in")
        call("ivan", "POST", exam + "/end")
    assert count("tom", "/students/maya/notes") == 10_000


def check_the_most_gaps():
    """The longest gap runs from all 202 exams that she has sat, and she has 200 more ahead."""
    call("ada", "PUT", "/students/maya/grants", {"gap_seconds": 86400, "reader": "tom"})
    sat = every_item("ada", "/students/maya/sittings")
    readers = [sitting["windows"][1]["person"] for sitting in sat]
    assert readers == ["rita"] * 2 + ["sam"] * 200

    ahead = [enter_exam(3600) for _ in range(200)]
    listed = every_item("ada", "/collisions")
    assert [len(sitting["collisions"]) for sitting in listed] == [202 + 199] * 200

    for _, hers in ahead[1:]:
        call("ivan", "PUT", hers, {"starts_at": "8000-01-01T00:00:00Z"})
    exam, hers = ahead[0]
    any_time = {"from": "2000-01-01T00:00:00Z", "until": "8000-01-01T00:00:00Z"}
    call("ivan", "PUT", exam + "/leeway", any_time)
    booked = call("ada", "POST", hers + "/book", {"periods": [any_time]})
    gap_ends = max(moment(sitting["finished_at"]) for sitting in sat) + timedelta(days=1)
    assert timedelta(0) <= moment(booked["starts_at"]) - gap_ends < timedelta(seconds=1)


def start_on_older_data(name):
    with tarfile.open(os.path.join(os.path.dirname(__file__), name + ".tar.gz")) as saved:
        saved.extractall(name)
    return start(name)


def log_in(*names):
    for name in names:
        tokens[name] = call(None, "POST", "/login", {"name": name, "password": PASSWORD})["token"]


def check_data_before_endings():
    """This store was saved by the program as it was before exams were ended.

    Maya has handed in two exams, and her tutor Tom fetched the first. He got the third's diagrams
    as her preparer, and she's in the middle of it, stopped by the last of Rita's 101 failures.
    """
    log_in("maya", "ada", "ivan", "rita", "tom")
    exams = call("ivan", "GET", "/exams")["items"]
    assert [exam["ended_at"] for exam in exams] == ["2027-01-09T14:36:12.785Z", None, None]
    first, second, third = ["/exams/" + exam["id"] for exam in exams]

    assert all(exam["leeway"] is None for exam in exams)
    for sitting in every_item("ada", "/students/maya/sittings"):
        readers = [window["person"] for window in sitting["windows"] if window["role"] == "reader"]
        assert sitting["leeway"] is None and sitting["grants"]["gap_seconds"] == 0
        assert sitting["memo"] is None
        assert readers == [sitting["grants"]["reader"]] == ["rita"]

    # She can keep her tutor, and her sitting goes on.
    grant(50)
    call("tom", "GET", "/students/maya/notes", status=403)
    hers = third + "/sittings/maya"
    assert call("maya", "POST", hers + "/resume")["phase"] == "working"
    call("rita", "POST", hers + "/failures", status=409)
    assert call("ivan", "POST", hers + "/failures")["phase"] == "interrupted"
    call("maya", "POST", hers + "/hand-in")

    def notes_for(who):
        return [note["text"] for note in call(who, "GET", "/students/maya/notes")["items"]]

    written = ["during the first", "between", "during the second", "good luck", "after"]
    assert notes_for("maya") == written
    assert notes_for("tom") == [text for text in written if text != "during the second"]
    call("tom", "POST", first + "/questions")
    assert call("tom", "POST", second + "/questions", status=403)["error"] == "outside_window"
    call("ivan", "POST", second + "/end")
    call("tom", "POST", second + "/questions")
    assert notes_for("tom") == written


def check_data_before_attendance():
    """This store was saved by the program as it was before sitting an exam counted as seeing it.

    Ben has handed in, and only his reader Rita fetched the paper. Maya has yet to sit it. She
    shares her notes with him, and he wrote in them as her tutor for a while. A second registrar has
    made the first a member, which then changed nothing.
    """
    log_in("maya", "ben", "ada", "ivan", "registrar", "second")
    exam = "/exams/" + call("ivan", "GET", "/exams")["items"][0]["id"]
    notes, grants, hers = "/students/maya/notes", "/students/maya/grants", exam + "/sittings/maya"
    assert call("ben", "GET", notes, status=403)["error"] == "saw_exam"
    assert call("ada", "PUT", grants, {"tutor": "ben"}, 409)["error"] == "tutor_has_seen_exam"
    assert count("maya", notes) == 0

    call("ivan", "PUT", hers, {"starts_at": now()})
    call("maya", "POST", hers + "/begin")
    call("maya", "POST", hers + "/hand-in")
    call("ada", "PUT", grants, {"tutor": "ben"})
    assert count("ben", notes) == 1

    call("registrar", "GET", exam)
    call("second", "PUT", "/people/registrar/position", {"position": "member"}, 204)
    call("registrar", "GET", exam, status=404)


if __name__ == "__main__":
    for name, check in [
        ("before_endings", check_data_before_endings),
        ("before_attendance", check_data_before_attendance),
    ]:
        server = start_on_older_data(name)
        try:
            check()
        finally:
            server.kill()
            server.wait()

    server = start()
    try:
        open_campus()
        check_a_sitting()
        check_a_new_password()
        check_the_largest()
        check_the_most_held_back()
        check_the_most_gaps()
        server.terminate()
        assert server.wait(10) == 0, "the server didn't stop cleanly"
    finally:
        server.kill()

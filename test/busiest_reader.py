#!/usr/bin/env python3
"""Lists, books and replaces a reader who has as many sittings as the quotas allow."""
import sys
from datetime import datetime, timedelta, timezone

sys.dont_write_bytecode = True
from run import PASSWORD, call, count, moment, open_campus, start, tokens

FIRST_START = datetime(8000, 1, 1, tzinfo=timezone.utc)
STUDENTS = [f"student{number}" for number in range(200)]


def hour(number):
    return (FIRST_START + timedelta(hours=number)).isoformat()


def fill_the_calendar():
    """Rita reads in 40,000 sittings of an hour each, back to back. Returns the exams' paths."""
    for name in STUDENTS + ["sam"]:
        login = {"name": name, "password": PASSWORD}
        tokens[name] = call(None, "POST", "/join", login, 201)["token"]
        call("registrar", "PUT", f"/students/{name}/adviser", {"adviser": "ada"}, 204)

    section = {"kind": "written", "seconds": 36, "questions": ["Explain a buffer."]}
    body = {"title": "Chemistry", "starts_at": hour(20_000), "sections": [section] * 100}
    exams = ["/exams/" + call("ivan", "POST", "/exams", body, 201)["id"] for _ in range(200)]
    for i, exam in enumerate(exams):
        for j, name in enumerate(STUDENTS):
            call("ivan", "PUT", f"{exam}/sittings/{name}", {"starts_at": hour(i * 200 + j)}, 201)
    for name in STUDENTS:
        call("ada", "PUT", f"/students/{name}/grants", {"reader": "rita"})
    return exams


def check_booking(exams):
    assert count("ada", "/collisions") == 0
    sitting = f"{exams[0]}/sittings/{STUDENTS[7]}"
    call("ivan", "PUT", sitting, {"starts_at": hour(20_000)})
    assert count("ada", "/collisions") == 2

    # The nearest free hour is the one that she left.
    call("ivan", "PUT", exams[0] + "/leeway", {"from": hour(0), "until": hour(50_000)})
    periods = [{"from": hour(-number), "until": hour(50_000)} for number in range(100)]
    memo = "\0" * 500  # JSON makes each of these six bytes
    booked = call("ada", "POST", sitting + "/book", {"periods": periods, "memo": memo})
    assert moment(booked["starts_at"]) == moment(hour(7)) and booked["collisions"] == []
    assert booked["memo"] == call(STUDENTS[7], "GET", sitting)["memo"] == memo
    assert call("ivan", "GET", sitting)["memo"] is None


def check_stand_ins(exams):
    for name in STUDENTS:
        call("ada", "PUT", f"{exams[1]}/sittings/{name}/reader", {"reader": "sam"})
    assert call("sam", "GET", "/me")["helps"] == STUDENTS
    call("ada", "PUT", "/students/maya/grants", {"reader": "sam"}, 409)
    call("ada", "DELETE", f"{exams[1]}/sittings/{STUDENTS[0]}/reader")
    call("ada", "PUT", "/students/maya/grants", {"reader": "sam"})


server = start()
try:
    open_campus()
    exams = fill_the_calendar()
    check_booking(exams)
    check_stand_ins(exams)
finally:
    server.kill()

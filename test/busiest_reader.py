#!/usr/bin/env python3
"""Lists, books and replaces a reader who has as many sittings as the quotas allow."""
import sys
from datetime import datetime, timedelta, timezone

sys.dont_write_bytecode = True
from harness import Server, moment

FIRST_START = datetime(8000, 1, 1, tzinfo=timezone.utc)
STUDENTS = [f"student{number}" for number in range(200)]


def hour(number):
    return (FIRST_START + timedelta(hours=number)).isoformat()


def fill_the_calendar(server):
    """Rita reads in 40,000 sittings of an hour each, back to back. Returns the exams' paths."""
    server.sign_up(*STUDENTS)
    for name in STUDENTS:
        server.call("registrar", "PUT", f"/students/{name}/adviser", {"adviser": "ada"}, 204)

    section = {"kind": "written", "seconds": 36, "questions": ["Explain a buffer."]}
    body = {"title": "Chemistry", "starts_at": hour(20_000), "sections": [section] * 100}
    exams = ["/exams/" + server.call("ivan", "POST", "/exams", body, 201)["id"] for _ in range(200)]
    for i, exam in enumerate(exams):
        for j, name in enumerate(STUDENTS):
            start = {"starts_at": hour(i * 200 + j)}
            server.call("ivan", "PUT", f"{exam}/sittings/{name}", start, 201)
    for name in STUDENTS:
        server.call("ada", "PUT", f"/students/{name}/grants", {"reader": "rita"})
    return exams


def check_booking(server, exams):
    assert server.count("ada", "/collisions") == 0
    sitting = f"{exams[0]}/sittings/{STUDENTS[7]}"
    server.call("ivan", "PUT", sitting, {"starts_at": hour(20_000)})
    assert server.count("ada", "/collisions") == 2

    # The nearest free hour is the one that she left.
    server.call("ivan", "PUT", exams[0] + "/leeway", {"from": hour(0), "until": hour(50_000)})
    periods = [{"from": hour(-number), "until": hour(50_000)} for number in range(100)]
    memo = "\0" * 500  # JSON makes each of these six bytes
    booked = server.call("ada", "POST", sitting + "/book", {"periods": periods, "memo": memo})
    assert moment(booked["starts_at"]) == moment(hour(7)) and booked["collisions"] == []
    assert booked["memo"] == server.call(STUDENTS[7], "GET", sitting)["memo"] == memo
    assert server.call("ivan", "GET", sitting)["memo"] is None


def check_stand_ins(server, exams):
    for name in STUDENTS:
        server.call("ada", "PUT", f"{exams[1]}/sittings/{name}/reader", {"reader": "sam"})
    assert server.call("sam", "GET", "/me")["helps"] == STUDENTS
    server.call("ada", "PUT", "/students/maya/grants", {"reader": "sam"}, 409)
    server.call("ada", "DELETE", f"{exams[1]}/sittings/{STUDENTS[0]}/reader")
    server.call("ada", "PUT", "/students/maya/grants", {"reader": "sam"})


# The calendar takes long to fill, so both checks use it. Neither needs what the other changes.
with Server() as server:
    server.open_campus()
    exams = fill_the_calendar(server)
    check_booking(server, exams)
    check_stand_ins(server, exams)
